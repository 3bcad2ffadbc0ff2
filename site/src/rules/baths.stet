// The four baths, and how long a strip may stay in each. The dryer counts as a bath, whose
// strength is its heat. All times in the rules are in ticks, which are tenths of a second.
import json { Json }

pub const ticks_per_second = 10

pub const full_strength = 100
pub const least_strength = 40

// A bath's strength is a percentage.
pub type Strength = Int where least_strength <= it <= full_strength

// `shortest` and `longest` are the ends of the safe span when the bath is at full strength.
pub table Bath | title: Str  | shortest: Int | longest: Int {
  developer    | "Developer" | 60            | 100
  rinse        | "Rinse"     | 40            | 80
  fixer        | "Fixer"     | 80            | 150
  dryer        | "Dryer"     | 70            | 140
}

pub fn weakened(strength: Strength, loss: Size) -> Strength { max(strength - loss, least_strength) }

// One strip's stay in one bath.
pub data Soak { key bath: Bath, ticks: Size = 0, strength: Strength = full_strength }

Bath is Json
Soak is Json

// A weak bath works more slowly, but paper lasts no longer in it. So its safe span starts later
// and ends at the same time, and a very weak bath has no safe span at all.
pub fn Soak.needed(self) -> Int {
  claim result * @strength >= @bath.shortest * full_strength
  claim (result - 1) * @strength < @bath.shortest * full_strength

  (@bath.shortest * full_strength).ceil_div(@strength)
}

pub fn Soak.has_safe_span(self) -> Bool { @needed() <= @bath.longest }

// The last stretch of a safe span, in which the player is told to hurry.
const warning_ticks = 20

pub type Progress = early | ready | urgent | overdue

pub fn Soak.progress(self) -> Progress {
  claim (result is :ready | :urgent) == (@needed() <= @ticks <= @bath.longest)

  if @ticks > @bath.longest { return :overdue }
  if @ticks < @needed() { return :early }
  if @ticks > @bath.longest - warning_ticks { :urgent } else { :ready }
}

// Writes a time in seconds, such as "7.5".
pub fn seconds(ticks: Int) -> Text { "{ticks / ticks_per_second}.{ticks % ticks_per_second}" }
