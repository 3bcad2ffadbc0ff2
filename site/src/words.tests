import ./rules/baths { Bath }
import ./rules/look { flaws_of }

expect safe_span(Soak { bath: :rinse, strength: 50 }, :glossy) == "8.0–8.0 s"
expect safe_span(Soak { bath: :rinse, strength: 49 }, :glossy) == "Too weak"

test "a rinse at 46% is too weak for any paper but Express" {
  expect Paper.all.map(paper => safe_span(Soak { bath: :rinse, strength: 46 }, paper))
    == ["Too weak", "6.6–7.0 s", "Too weak"]
}

test "a soak's figures give the time that it had at each strength" {
  soak = Soak { bath: :rinse, ticks: 60, strength: 85 }
  expect soak_figures(soak) == "6.0 s at 85%"
  expect soak_figures(Soak { ..soak, refilled_at: 0 }) == "6.0 s at 100%"
  expect soak_figures(Soak { ..soak, refilled_at: 45 }) == "6.0 s: 4.5 s at 85%, then 1.5 s at 100%"
  expect soak_figures(Soak { ..soak, refilled_at: 60 }) == "6.0 s at 85%, all before the refill"
}

test "every timer says when to lift before it says \"Too long!\", and is ready only when that's safe" {
  (paper, bath) = (each(Paper.all), each(Bath.all))
  red = Soak { bath }.longest(paper)
  for strength in 40..=100 {
    // The last of these refills never comes.
    for refill in 0..red + 9 by 7 {
      stay = List.filled_by(red + 2, ticks => Soak {
        bath,
        ticks,
        strength,
        refilled_at: if refill <= ticks { refill } else { none },
      })

      for soak in stay {
        // Whether it would be flawless at the very end, if nothing more were done.
        has_green =
          flaws_of(Soak { ..soak, ticks: max(red, soak.refilled_at else 0) }, paper).is_empty()
        word = timer_word(soak, paper)
        expect (word is "Ready" | "Hurry!") == flaws_of(soak, paper).is_empty()
        expect (word == "Too long!") == (soak.ticks > red)
        expect (word == "Lift now") == (not has_green and red - 10 <= soak.ticks <= red)
      }
    }
  }
}
