// The four baths, and how long a strip may stay in each. The dryer counts as a bath, whose
// strength is its heat. All times in the rules are in ticks, which are tenths of a second.
import json { Json }

import ./papers { Paper }

pub const ticks_per_second = 10

pub const full_strength = 100
pub const least_strength = 40

// A bath's strength is a percentage.
pub type Strength = Int where least_strength <= it <= full_strength

pub table Bath | title: Str {
  developer    | "Developer"
  rinse        | "Rinse"
  fixer        | "Fixer"
  dryer        | "Dryer"
}

pub data Span { shortest: Int, longest: Int }

// A paper's safe span in a bath that's at full strength.
pub table fresh_span(paper: Paper, bath: Bath) -> Span {
  :glossy  | :developer => Span { shortest: 60, longest: 100 }
  :glossy  | :rinse     => Span { shortest: 40, longest: 80 }
  :glossy  | :fixer     => Span { shortest: 80, longest: 150 }
  :glossy  | :dryer     => Span { shortest: 70, longest: 140 }
  :express | :developer => Span { shortest: 40, longest: 80 }
  :express | :rinse     => Span { shortest: 30, longest: 70 }
  :express | :fixer     => Span { shortest: 50, longest: 120 }
  :express | :dryer     => Span { shortest: 40, longest: 120 }
  :sepia   | :developer => Span { shortest: 80, longest: 140 }
  :sepia   | :rinse     => Span { shortest: 60, longest: 120 }
  :sepia   | :fixer     => Span { shortest: 100, longest: 190 }
  :sepia   | :dryer     => Span { shortest: 90, longest: 180 }
}

pub fn weakened(strength: Strength, loss: Size) -> Strength { max(strength - loss, least_strength) }

// One strip's stay in one bath, which was at `strength` when it went in. If the bath was refilled,
// `refilled_at` is the ticks that it had had by then. No bath weakens during a stay, so there's one
// refill at most.
pub data Soak {
  key bath: Bath,
  ticks: Size = 0,
  strength: Strength = full_strength,
  refilled_at: Size? = none,
} where (refilled_at else 0) <= ticks

Bath is Json
Soak is Json

pub fn Soak.shortest(self, paper: Paper) -> Int { fresh_span(paper, @bath).shortest }

pub fn Soak.longest(self, paper: Paper) -> Int { fresh_span(paper, @bath).longest }

// The work that a bath has done after so many ticks. Each one counts for the strength that the bath
// has at the time, so a refill does nothing for those that went before it.
pub fn Soak.work_after(self, ticks: Size) -> Int {
  before_refill = min(@refilled_at else ticks, ticks)
  before_refill * @strength + (ticks - before_refill) * full_strength
}

pub fn Soak.work(self) -> Int { @work_after(@ticks) }

// A weak bath works more slowly, but paper lasts no longer in it. So its safe span starts later
// and ends at the same time, and a very weak bath has no safe span at all.
pub fn Soak.needed(self, paper: Paper) -> Int {
  claim result > 0 and @work_after(result) >= @shortest(paper) * full_strength
  claim @work_after(result - 1) < @shortest(paper) * full_strength

  work = @shortest(paper) * full_strength
  if @refilled_at is some(ticks) and ticks * @strength < work {
    return ticks + (work - ticks * @strength).ceil_div(full_strength)
  }

  work.ceil_div(@strength)
}

pub fn Soak.has_safe_span(self, paper: Paper) -> Bool { @needed(paper) <= @longest(paper) }

// Whether it's time to move on. With no safe span to wait for, that's a second before the end.
pub fn Soak.is_done(self, paper: Paper) -> Bool {
  @ticks >= if @has_safe_span(paper) { @needed(paper) } else { @longest(paper) - ticks_per_second }
}

// The last stretch of a safe span, in which the player is told to hurry.
const warning_ticks = 20

pub type Progress = early | ready | urgent | overdue

pub fn Soak.progress(self, paper: Paper) -> Progress {
  claim (result is :ready | :urgent) == (@needed(paper) <= @ticks <= @longest(paper))

  if @ticks > @longest(paper) { return :overdue }
  if @ticks < @needed(paper) { return :early }
  if @ticks > @longest(paper) - warning_ticks { :urgent } else { :ready }
}

// Writes a time in seconds, such as "7.5".
pub fn seconds(ticks: Int) -> Text { "{ticks / ticks_per_second}.{ticks % ticks_per_second}" }
