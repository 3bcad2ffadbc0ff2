// Where every strip is, and what the arm's clip can do about it. The time that the arm takes is
// in arm.stet.
import ./baths { Bath, Soak, Strength, full_strength, weakened }
import ./orders { can_work }
import ./people { Sitting }
import ./strip { Station, Strip, following }

// A strip's drops fall one by one while the arm rests, and each one that's left takes some of the
// next bath's strength.
pub const loss_per_drop = 3
pub const ticks_per_drop = 3

// What the clip does when it's lowered at a station.
pub type Move = lift | put_back | pass_on

pub type Refusal = empty(Station) | occupied(Station) | out_of_order(due: Station) | too_many_orders

pub type Booth {
  // These are all the strips so far, oldest first. None is ever removed.
  pub readonly strips: List<Strip> = [],
  // This is the position in `strips` of the one that's on the arm.
  pub readonly held: Size? = none,
  pub readonly strengths: [Strength; 4] = [full_strength; 4],
  // This is how much longer the strip on the arm has to drip.
  pub readonly wet_ticks: Size = 0,
}
  // Each bath holds one strip.
  claim every later in 0..@strips.size {
    every earlier in 0..later {
      @strips[earlier].station != @strips[later].station or @strips[later].station.bath is none
    }
  }
  // No strip overtakes another.
  claim every later in 0..@strips.size {
    every earlier in 0..later { Int(@strips[earlier].station) >= Int(@strips[later].station) }
  }
  // The arm holds an unfinished strip, and the oldest one from its station.
  claim if @held is some(i) { i < @strips.size and @strips[i].station != :slot }
  claim if @held is some(i) {
    every earlier in 0..i { @strips[earlier].station != @strips[i].station }
  }
  // An empty clip has nothing to drip, and a strip is never wetter than when it was lifted.
  claim @wet_ticks <= if @held is some(i) { @strips[i].paper().drops * ticks_per_drop } else { 0 }
  // The strength that a strip records is the one that its bath really has.
  claim every strip in @strips {
    if strip.station.bath is some(bath) {
      soak = strip.soaks[Int(bath)]
      @strengths[Int(bath)] == if soak.refilled_at is none { soak.strength } else { 100 }
    }
  }

pub fn Booth.new() -> Booth { Booth {} }

pub fn Booth.strength(self, bath: Bath) -> Strength { @strengths[Int(bath)] }

pub fn Booth.carried(self) -> read Strip? { @strips[try @held] }

// The strips that lie at a station, oldest first. That leaves out the one on the arm.
pub fn Booth.resting_at(self, station: Station) -> List<Strip> {
  var found = List<Strip>()
  for i, strip in @strips {
    if strip.station == station and @held != i { found.push(strip) }
  }

  found
}

// A bath stays in use while its strip is on the arm, since the strip may be put back.
pub fn Booth.is_in_use(self, bath: Bath) -> Bool {
  @strips.any(strip => strip.station.bath == bath)
}

// Whether a strip could move on from a station. Only a bath can be full.
pub fn Booth.has_room_after(self, station: Station) -> Bool {
  claim result
    == (station is :dryer | :slot
      or every strip in @strips { Int(strip.station) != Int(station) + 1 })

  not (following(station).bath is some(bath) and @is_in_use(bath))
}

// How many drops are left on the strip that the arm carries.
pub fn Booth.drops(self) -> Size {
  // A drop falls every three ticks, and counts until it has fallen.
  claim 3 * (result - 1) < @wet_ticks <= 3 * result

  @wet_ticks.ceil_div(ticks_per_drop)
}

// Every strip that there was is still there, with its own four faces in the same order.
pub spec fn keeps_faces(before: [Strip], after: [Strip]) -> Bool {
  before.size <= after.size and every i in 0..before.size { after[i].sitting == before[i].sitting }
}

pub spec fn Booth.stations(self) -> [Station] { @strips.map(strip => strip.station) }

pub spec fn Booth.can_follow(self, orders: [Station]) -> Bool {
  can_work(@stations(), @held, orders)
}

pub fn Booth.expose(edit self, sitting: Sitting) {
  claim @strips == old @strips + [Strip(@strips.size, sitting)]
  claim @stations() == old @stations() + [Station.camera]

  @strips.push(Strip(@strips.size + 1, sitting))
}

// Says what `work` would do at a station, or fails with the reason that it can do nothing.
pub fn Booth.move_at(self, station: Station) -> Move fails Refusal {
  // The arm is never stuck with a strip, since it can always put that strip back.
  claim if @held is some(i) and @strips[i].station == station { succeeds }

  strip = @carried() else {
    has_strip = station != :slot and @strips.any(other => other.station == station)
    if not has_strip { fail Refusal.empty(station) }
    return :lift
  }

  if station == strip.station { return :put_back }
  due = following(strip.station)
  if station != due { fail Refusal.out_of_order(due) }
  if not @has_room_after(strip.station) { fail Refusal.occupied(station) }
  :pass_on
}

// Lets go of the strip that the arm carries, or else takes hold of the oldest one at the station.
pub fn Booth.work(edit self, station: Station) fails Refusal {
  // It accepts just what orders.stet allows, and leaves things as that expects.
  claim succeeds == old @can_follow([station])
  claim every orders: [Station] {
    if orders.first() == station {
      (old self).can_follow(orders) == (succeeds and @can_follow(orders[1..]))
    }
  }

  claim if fails { identical(self, old self) }
  claim @strips.size == old @strips.size and keeps_faces(old @strips, @strips)

  // Moving strips about never rewrites the time that one has soaked, or in what.
  claim every i, was in old @strips {
    every j, soak in was.soaks { @strips[i].soaks.get(j) == soak }
  }

  // A soak that has just begun has had no time yet, and no refill.
  claim every i, was in old @strips {
    every j in was.soaks.size..@strips[i].soaks.size {
      @strips[i].soaks[j].ticks == 0 and @strips[i].soaks[j].refilled_at is none
    }
  }

  // A strip that has drained does no harm to the next bath.
  claim if old @drops() == 0 and station.bath is some(bath) {
    @strength(bath) == (old self).strength(bath)
  }

  // One that hasn't takes away strength for each drop.
  claim if succeeds
      and old @held is some(i)
      and old @strips[i].station != station
      and station.bath is some(bath) {
    @strength(bath) == max((old self).strength(bath) - 3 * old @drops(), 40)
  }

  match @move_at(station) {
    :lift => {
      i = @strips.find_where(strip => strip.station == station)
        else panic("only a strip that's there can be lifted")
      @held = i
      is_liquid = station is :developer | :rinse | :fixer
      @wet_ticks = if is_liquid { @strips[i].paper().drops * ticks_per_drop } else { 0 }
    }
    :put_back => @let_go()
    :pass_on => {
      i = @held else panic("only a strip that's held can be passed on")
      @pass_on(i, station)
    }
  }
}

fn Booth.pass_on(edit self, i: Size, station: Station) {
  proved require @held == i and station == following(@strips[i].station)
  proved require if station.bath is some(bath) { not @is_in_use(bath) }

  if station.bath is some(bath) { @weaken(bath, @drops() * loss_per_drop) }
  @let_go()
  was_developing = @strips[i].station == :developer
  @strips[i].move_on(@strengths)
  if was_developing { @weaken(:developer, @strips[i].paper().wear) }
}

fn Booth.let_go(edit self) {
  @held = none
  @wet_ticks = 0
}

fn Booth.weaken(edit self, bath: Bath, loss: Size) {
  proved require not @is_in_use(bath)

  @strengths[Int(bath)] = weakened(@strength(bath), loss)
}

// Lets one tick pass for every strip.
pub fn Booth.tick(edit self) {
  claim @stations() == old @stations()
  claim @strips.size == old @strips.size and keeps_faces(old @strips, @strips)

  // A strip gains a tick in the bath that it's lying in, and in no other.
  claim every i, was in old @strips {
    every j, soak in was.soaks {
      is_soaking = was.station.bath == soak.bath and @held != i
      @strips[i].soaks[j].ticks == soak.ticks + (if is_soaking { 1 } else { 0 })
        and @strips[i].soaks[j].strength == soak.strength
        and @strips[i].soaks[j].refilled_at == soak.refilled_at
    }
  }

  for i in 0..@strips.size { @strips[i].tick(is_on_arm: @held == i) }
}

// Lets the strip on the arm drip for one tick.
pub fn Booth.drain(edit self) {
  if @wet_ticks > 0 { @wet_ticks -= 1 }
}

pub fn Booth.can_refill(self, bath: Bath) -> Bool { @strength(bath) < full_strength }

pub fn Booth.refill(edit self, bath: Bath) {
  require @can_refill(bath)
  claim @stations() == old @stations()

  @strengths[Int(bath)] = full_strength
  if @strips.find_where(strip => strip.station.bath == bath) is some(i) {
    @strips[i].note_refill(bath)
  }
}
