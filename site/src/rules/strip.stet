// A strip of paper, and the stations that it passes on its way through the booth.
import json { Json }

import ./baths { Bath, Progress, Soak, Strength }
import ./look { Look, flaws_of }
import ./papers { Paper }
import ./people { Sitting }

// These are in order along the arm's rail.
pub table Station | title: Str  | bath: Bath? {
  camera          | "Camera"    | none
  developer       | "Developer" | :developer
  rinse           | "Rinse"     | :rinse
  fixer           | "Fixer"     | :fixer
  dryer           | "Dryer"     | :dryer
  slot            | "Slot"      | none
}

pub table following(station: Station) -> Station {
  :camera         => :developer
  :developer      => :rinse
  :rinse          => :fixer
  :fixer          => :dryer
  :dryer or :slot => :slot
}

pub type Strip {
  pub readonly key number: Int,
  pub readonly sitting: Sitting,
  // A strip that's on the arm still counts as being at the station that it was lifted from.
  pub readonly station: Station = :camera,
  pub readonly soaks: List<Soak> = [],
  // The ticks from leaving the camera to reaching the slot, which is how long its customer waits.
  pub readonly age: Size = 0,
}
  // It has been in each bath up to where it is, once and in order.
  claim @soaks.size == min(Int(@station), 4)
  claim every i in 0..@soaks.size { Int(@soaks[i].bath) == i }

Station is Json
pub Strip is Json

pub fn Strip.new(number: Int, sitting: Sitting) -> Strip { Strip { number, sitting } }

pub fn Strip.paper(self) -> Paper { @sitting.paper }

pub fn Strip.look(self) -> Look {
  // A picture has the flaws of each of its own soaks on its own paper, and no others.
  claim result.flaws == @soaks.flat_map(soak => flaws_of(soak, @sitting.paper))

  Look.of(@soaks, @paper())
}

// This is none for a strip that isn't at a bath.
pub fn Strip.current_soak(self) -> Soak? {
  claim result?.bath == @station.bath
  claim if result is some(soak) { @soaks.has(soak) }

  if @station.bath is none { none } else { @soaks.last() }
}

pub fn Strip.progress(self) -> Progress? { @current_soak()?.progress(@paper()) }

// Moves to the next station. If that's a bath, a soak begins at the strength that it has now.
pub fn Strip.move_on(edit self, strengths: [Strength; 4]) {
  @station = following(@station)
  if @station.bath is some(bath) { @soaks.push(Soak { bath, strength: strengths[Int(bath)] }) }
}

// Notes that the bath that it's lying in, or has been lifted from, has just been refilled.
pub fn Strip.note_refill(edit self, bath: Bath) {
  proved require @station.bath == bath

  @soaks[Int(bath)].refilled_at = @soaks[Int(bath)].ticks
}

pub fn Strip.tick(edit self, is_on_arm: Bool) {
  if @station != :slot { @age += 1 }
  if @station.bath is some(bath) and not is_on_arm { @soaks[Int(bath)].ticks += 1 }
}
