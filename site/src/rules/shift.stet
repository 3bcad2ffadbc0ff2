// A shift in the booth: the customers sit one after another, whatever the arm is doing.
import json { Json }
import random

import ./arm { Arm, full_depth, place_of }
import ./baths { Bath, Soak }
import ./booth { Booth, Refusal }
import ./look { flaws_of }
import ./orders { new_strip_keeps_orders }
import ./papers { Paper, by_paper }
import ./people { Face, Person, Sitting, crowd, faces_per_strip }
import ./strip { Station, Strip }

// `gap` is the number of ticks between one strip and the next.
pub table Rota | title: Str       | customers: Size | gap: Int {
  tuesday      | "Quiet Tuesday"  | 4               | 300
  fair         | "Saturday Fair"  | 7               | 220
  new_year     | "New Year's Eve" | 10              | 160
}

Rota is Json

// How many of a shift's customers ask for a paper.
pub table demand(rota: Rota, paper: Paper) -> Size {
  :tuesday  | :glossy            => 4
  :tuesday  | :express or :sepia => 0
  :fair     | :glossy            => 3
  :fair     | :express or :sepia => 2
  :new_year | :glossy            => 4
  :new_year | :express or :sepia => 3
}

// The papers are shuffled by a stream of their own, so they have no say in who comes.
fn deal_papers(rota: Rota, seed: Int) -> List<Paper> {
  claim result.size == rota.customers
  claim every paper: Paper { result.count_of(paper) == demand(rota, paper) }

  var papers = Paper.all.flat_map(paper => List.filled(demand(rota, paper), paper))
  var rng = random.stream(seed, 1)
  rng.shuffle(edit papers)
  papers
}

// The first customer is quick, so that there's soon something to do.
const first_sitting_ticks = 50

pub const refills_per_shift = 2

pub type Shift {
  pub readonly rota: Rota,
  pub readonly sittings: List<Sitting>,
  pub readonly booth: Booth = Booth(),
  pub readonly arm: Arm = Arm(),
  pub readonly refills: Size = refills_per_shift,
  // This is how long the customer who's at the camera has been sitting there.
  seated_ticks: Size = 0,
}
  // Every strip has its own customer's paper, and their four faces in the order they were taken.
  claim @booth.strips.size <= @sittings.size
  claim every i in 0..@booth.strips.size { @booth.strips[i].sitting == @sittings[i] }
  // No two strips have the same number.
  claim every i, strip in @booth.strips { strip.number == i + 1 }
  // The arm can carry out every order that it has accepted.
  claim @booth.can_follow(@arm.orders)
  // The rota says how many customers come, how many ask for each paper, and how long each one sits.
  claim @sittings.size == @rota.customers
  claim every paper: Paper {
    @sittings.count(sitting => sitting.paper == paper) == demand(@rota, paper)
  }
  claim @seated_ticks < if @booth.strips.is_empty() { first_sitting_ticks } else { @rota.gap }

pub fn Shift.new(rota: Rota, seed: Int) -> Shift {
  claim result.refills == 2 and result.booth.strengths == [100; 4]
  claim result.rota == rota and result.booth.strips.is_empty()

  people = crowd(seed, rota.customers)
  papers = deal_papers(rota, seed)
  sittings = List.filled_by(rota.customers, i => Sitting { ..people[i], paper: papers[i] })
  Shift { rota, sittings }
}

pub fn Shift.tick(edit self) {
  // A panic would stop the clock for good. The exception is a count of ticks that passes 2^56.
  claim never panics except [Strip.tick]
  claim @rota == old @rota and @sittings == old @sittings and @refills == old @refills

  // The flash keeps firing, whatever the arm does: a strip drops as each sitting's time is up.
  spec has_customer = old @booth.strips.size < old @sittings.size
  spec time_allowed = if old @booth.strips.is_empty() { 50 } else { old @rota.gap }
  spec is_due = has_customer and old @seated_ticks + 1 == time_allowed
  claim @booth.strips.size == old @booth.strips.size + (if is_due { 1 } else { 0 })
  claim if has_customer {
    @seated_ticks == if is_due { 0 } else { old @seated_ticks + 1 }
  }

  // A strip gains one tick in the bath that it's lying in, and its other soaks don't change.
  claim every i, was in old @booth.strips {
    every j, soak in was.soaks {
      is_soaking = was.station.bath == soak.bath and old @booth.held != i
      @booth.strips[i].soaks[j].ticks == soak.ticks + (if is_soaking { 1 } else { 0 })
        and @booth.strips[i].soaks[j].strength == soak.strength
        and @booth.strips[i].soaks[j].refilled_at == soak.refilled_at
    }
  }

  // That tick counts for the strength that the bath has at the time, refilled or not.
  claim every i, was in old @booth.strips {
    every j, soak in was.soaks {
      is_soaking = was.station.bath == soak.bath and old @booth.held != i
      @booth.strips[i].soaks[j].work()
        == soak.work() + (if is_soaking { old @booth.strengths[j] } else { 0 })
    }
  }

  // A soak that has just begun has had no time yet and no refill, and a new strip has had no soak.
  claim every i, was in old @booth.strips {
    every j in was.soaks.size..@booth.strips[i].soaks.size {
      @booth.strips[i].soaks[j].ticks == 0 and @booth.strips[i].soaks[j].refilled_at is none
    }
  }

  claim every i in old @booth.strips.size..@booth.strips.size {
    @booth.strips[i].station == :camera and @booth.strips[i].age == 0
  }

  // A customer waits one tick more, until their strip is delivered. After that it never changes.
  claim every i, was in old @booth.strips {
    if was.station == :slot { @booth.strips[i] == was } else { @booth.strips[i].age == was.age + 1 }
  }

  // The arm takes one step at most.
  claim (@arm.place - old @arm.place).abs() + (@arm.depth - old @arm.depth).abs() <= 1

  // It never stalls or wanders: each tick carries out the first order, or brings that nearer.
  claim if old @arm.orders.first() is some(to) and @arm.orders.size == old @arm.orders.size {
    0 < @arm.ticks_to_reach(to) < 28
      and @arm.ticks_to_reach(to) == (old @arm).ticks_to_reach(to) - 1
  }

  // An order is crossed off just as the clip takes hold or lets go, right down at that station.
  claim if @booth.held == old @booth.held {
    @arm.orders == old @arm.orders
  } else {
    old @arm.orders.first() is some(station)
      and @arm.orders == old @arm.orders[1..]
      and @arm.place == place_of(station)
      and @arm.depth == full_depth
  }

  // A strip moves only when the arm lowers it into the very next station, as it was told to.
  claim every i, was in old @booth.strips {
    station = @booth.strips[i].station
    if station != was.station {
      Int(station) == Int(was.station) + 1
        and old @booth.held == i
        and old @arm.orders.first() == station
        and @arm.place == place_of(station)
        and @arm.depth == full_depth
    }
  }

  // A strip comes out of a liquid with three ticks of dripping for each of its paper's drops, and
  // drips only at rest.
  claim if @booth.held is some(i) {
    drops = by_paper(@sittings[i].paper, 5, 3, 6)
    @booth.wet_ticks
      == if old @booth.held != i {
        if @booth.strips[i].station is :developer | :rinse | :fixer { 3 * drops } else { 0 }
      } else if old @arm.is_resting() {
        max(old @booth.wet_ticks - 1, 0)
      } else {
        old @booth.wet_ticks
      }
  }

  // A bath loses 3 points for each drop that's brought to it, and the developer the wear of each
  // strip that leaves it. Nothing else changes a bath.
  claim every bath: Bath {
    was = old @booth.strengths[Int(bath)]
    @booth.strengths[Int(bath)] == max(was - loss(bath, old @booth, @booth), 40)
  }

  @booth.tick()
  @arm.tick(edit @booth)

  sitting = @sittings.get(@booth.strips.size) else return
  if @seated_ticks + 1 < @sitting_ticks() {
    @seated_ticks += 1
  } else {
    proof new_strip_keeps_orders(@booth.stations(), @booth.held, @arm.orders)
    @booth.expose(sitting)
    @seated_ticks = 0
  }
}

spec fn loss(bath: Bath, before: Booth, after: Booth) -> Int {
  i = before.held else return 0
  paper = before.strips[i].sitting.paper
  from = before.strips[i].station
  to = after.strips.get(i)?.station else return 0
  if from == to { return 0 }
  if to.bath == bath { return 3 * before.drops() }
  if from == :developer and bath == :developer { by_paper(paper, 2, 1, 4) } else { 0 }
}

fn Shift.sitting_ticks(self) -> Int {
  if @booth.strips.is_empty() { first_sitting_ticks } else { @rota.gap }
}

pub fn Shift.order(edit self, station: Station) fails Refusal {
  // An order is accepted exactly when the arm has room for it and will be able to carry it out.
  spec is_repeat = old @arm.is_repeat(station)
  spec wanted = old @arm.orders + [station]
  claim succeeds == (is_repeat or wanted.size <= 4 and @booth.can_follow(wanted))
  claim @arm.orders == if fails or is_repeat { old @arm.orders } else { wanted }
  claim never panics

  // It's ignored only if it repeats the last order, or the clip is still down at that station.
  claim if is_repeat {
    @arm.orders.last() == station
      or @arm.orders.is_empty() and @arm.depth > 0 and @arm.place == place_of(station)
  }

  // It moves nothing until the clock ticks.
  claim identical(self, Shift { ..old self, arm: @arm })
  claim @arm.place == old @arm.place and @arm.depth == old @arm.depth

  @arm.order(station, @booth)
}

// Where the strips will be once the arm has carried out its orders.
pub fn Shift.plan(self) -> Booth { @arm.plan(@booth) }

// Where the arm will be after the next tick, so that it can be drawn on its way there.
pub fn Shift.next_arm(self) -> Arm {
  var arm = copy @arm, booth = copy @booth
  arm.tick(edit booth)
  arm
}

pub fn Shift.stop_arm(edit self) {
  claim @arm.orders.is_empty()
  claim identical(self, Shift { ..old self, arm: @arm })
  claim @arm.place == old @arm.place and @arm.depth == old @arm.depth

  @arm.stop()
}

pub fn Shift.can_refill(self, bath: Bath) -> Bool { @refills > 0 and @booth.can_refill(bath) }

// Brings a bath back to full strength, or does nothing if that can't be done now.
pub fn Shift.refill(edit self, bath: Bath) {
  spec is_allowed = old @refills > 0 and old @booth.strengths[Int(bath)] < 100
  claim @refills == old @refills - (if is_allowed { 1 } else { 0 })
  claim every i, was in old @booth.strengths {
    @booth.strengths[i] == if is_allowed and i == Int(bath) { 100 } else { was }
  }

  // The soak that's under way in that bath records when the refill came, and no other changes.
  claim @booth.strips.size == old @booth.strips.size
  claim every i, was in old @booth.strips {
    every j, soak in was.soaks {
      is_refilled = is_allowed and was.station.bath == bath and soak.bath == bath
      @booth.strips[i].soaks[j]
        == if is_refilled { Soak { ..soak, refilled_at: soak.ticks } } else { soak }
    }
  }

  // It leaves all else alone: where the strips are, the drops, the arm and the customers.
  claim identical(self, Shift { ..old self, booth: @booth, refills: @refills })
  claim @booth.held == old @booth.held and @booth.wet_ticks == old @booth.wet_ticks
  claim every i, was in old @booth.strips {
    now = @booth.strips[i]
    now.station == was.station and now.sitting == was.sitting and now.age == was.age
  }

  // It neither mends nor harms a picture by itself, and never makes a strip wait longer.
  claim every i, was in old @booth.strips {
    every j, soak in was.soaks {
      now = @booth.strips[i].soaks[j]
      now.work() == soak.work()
        and flaws_of(now, was.paper()) == flaws_of(soak, was.paper())
        and now.progress(was.paper()) == soak.progress(was.paper())
        and now.needed(was.paper()) <= soak.needed(was.paper())
    }
  }

  // In an unused bath, it changes no strip at all.
  claim if not (old @booth).is_in_use(bath) { @booth.strips == old @booth.strips }

  if not @can_refill(bath) { return }
  @booth.refill(bath)
  @refills -= 1
}

// The strips that have reached their customers, oldest first.
pub fn Shift.album(self) -> List<Strip> {
  claim result == @booth.strips.filter(strip => strip.station == :slot)

  @booth.resting_at(:slot)
}

pub fn Shift.is_over(self) -> Bool {
  // A shift never ends by itself while a customer is waiting, and never goes on after that.
  claim result == (@album().size == @rota.customers)

  @booth.strips.size == @sittings.size and @booth.strips.all(strip => strip.station == :slot)
}

// What the camera sees. `face` is the one that's being pulled now.
pub data Pose { person: Person, paper: Paper, face: Face, taken: List<Face>, ticks_left: Int }

// A customer holds each face for this long after its flash.
const hold_ticks = 4

// The four flashes and the strip's arrival are evenly spaced over a sitting.
pub fn Shift.pose(self) -> Pose? {
  claim never panics
  claim (result is none) == (@booth.strips.size == @sittings.size)

  // It has the paper of the strip that will drop next, and the first of that strip's faces.
  claim if result is some(pose) {
    next = @sittings[@booth.strips.size]
    pose.person == next.person
      and pose.paper == next.paper
      and every i, face in pose.taken { next.faces.get(i) == face }
  }

  sitting = try @sittings.get(@booth.strips.size)
  spacing = @sitting_ticks() / (faces_per_strip + 1)
  Pose {
    person: sitting.person,
    paper: sitting.paper,
    face: sitting.faces.get(max(@seated_ticks - hold_ticks, 0) / spacing) else Face {},
    taken: sitting.faces[..@seated_ticks / spacing],
    ticks_left: @sitting_ticks() - @seated_ticks,
  }
}

// The customers who have yet to sit down.
pub fn Shift.queue(self) -> [Sitting] { @sittings[min(@booth.strips.size + 1, @sittings.size)..] }
