// What the page says about a shift.
import ./rules/baths { Progress, Soak, seconds }
import ./rules/booth { Booth }
import ./rules/strip { Station }

// What the arm would do if it were sent to a station, or none if it would be refused.
pub fn job_at(booth: Booth, station: Station) -> Text? {
  var after = copy booth
  after.work(station) catch _ { return none }
  if after.carried() is some(strip) { return "Lift {strip.sitting.person.name}" }

  strip = try booth.carried()
  if strip.station == station { return "Put back" }
  bath = station.bath else return "Deliver {strip.sitting.person.name}"
  verb = if bath == :dryer { "Hang" } else { "Dip" }
  loss = booth.strength(bath) - after.strength(bath)
  if loss > 0 { "{verb} wet, −{loss}%" } else { "{verb} {strip.sitting.person.name}" }
}

pub fn safe_span(soak: Soak) -> Text {
  if soak.needed() > soak.bath.longest { return "Too weak" }
  "{seconds(soak.needed())}–{seconds(soak.bath.longest)} s"
}

pub table progress_word(progress: Progress) -> Str {
  :early   => "Not yet"
  :ready   => "Ready"
  :urgent  => "Hurry!"
  :overdue => "Too long!"
}
