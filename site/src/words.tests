expect safe_span(Soak { bath: :rinse, strength: 50 }) == "8.0–8.0 s"
expect safe_span(Soak { bath: :rinse, strength: 49 }) == "Too weak"
