// The one slow arm. It's given stations to visit, and works its clip at each in turn.
import ./booth { Booth, Refusal, keeps_faces }
import ./strip { Station }

// The arm takes one step in a tick, either along its rail or up and down.
pub const steps_between_stations = 4
pub const full_depth = 4

// A strip that's put back soaks for at least as long as the clip takes to come up and go down
// again.
pub const put_back_ticks = 2 * full_depth

pub const most_orders = 4

pub fn place_of(station: Station) -> Int { Int(station) * steps_between_stations }

pub type Arm {
  pub readonly place: Int = 0,
  pub readonly depth: Int = 0,
  pub readonly orders: List<Station> = [],
  is_rising: Bool = false,
}
  claim 0 <= @place <= place_of(:slot) and 0 <= @depth <= full_depth
  claim if @depth == full_depth { @is_rising }
  claim if @is_rising { @depth > 0 }
  // It's only ever lowered over a station, so it never drags a strip through a tank's wall.
  claim @depth == 0 or @place % steps_between_stations == 0
  claim @orders.size <= most_orders

pub fn Arm.new() -> Arm { Arm {} }

pub fn Arm.is_resting(self) -> Bool {
  @orders.is_empty() and @depth == 0 and @place % steps_between_stations == 0
}

// How long the clip needs to come up, travel to a station and go right down there.
pub spec fn Arm.ticks_to_reach(self, station: Station) -> Int {
  distance = (@place - place_of(station)).abs()
  if distance == 0 and not @is_rising {
    full_depth - @depth
  } else {
    @depth + distance + full_depth
  }
}

pub fn Arm.is_full(self) -> Bool { @orders.size == most_orders }

// Where the strips will be once all the orders so far have been carried out.
pub fn Arm.plan(self, booth: Booth) -> Booth {
  proved require booth.can_follow(@orders)
  claim every next: Station {
    result.can_follow([next]) == booth.can_follow(@orders + [next])
  }

  claim if @orders.is_empty() { identical(result, booth) }

  var planned = copy booth
  for i, station in @orders {
    invariant if i == 0 { identical(planned, booth) }
    invariant planned.can_follow(@orders[i..])
    invariant every next: Station {
      planned.can_follow(@orders[i..] + [next]) == booth.can_follow(@orders + [next])
    }

    carry_out(edit planned, station)
  }

  planned
}

// Adds a station to the orders, if there will be something to do when the arm gets there.
pub fn Arm.order(edit self, station: Station, booth: Booth) fails Refusal {
  proved require booth.can_follow(@orders)
  claim booth.can_follow(@orders)
  claim if fails { identical(self, old self) }

  if @is_repeat(station) { return }
  if @is_full() { fail Refusal.too_many_orders }
  _ = @plan(booth).move_at(station)
  @orders.push(station)
}

// The second half of a double click would undo the first, so it's ignored.
pub fn Arm.is_repeat(self, station: Station) -> Bool {
  if @orders.last() is some(last) { return last == station }
  @is_rising and @place == place_of(station)
}

pub fn Arm.stop(edit self) { @orders.clear() }

pub fn Arm.tick(edit self, edit booth: Booth) {
  proved require booth.can_follow(@orders)
  claim booth.can_follow(@orders)
  claim (@place - old @place).abs() + (@depth - old @depth).abs() <= 1
  claim booth.strips.size == old booth.strips.size and keeps_faces(old booth.strips, booth.strips)

  // It stands still only at rest, so it never stalls with an order to carry out.
  claim (old self).is_resting() == (@place == old @place and @depth == old @depth)

  // Nothing is lifted, moved or drained unless the clip is right down or the arm is resting.
  claim @depth == full_depth or (old self).is_resting() or identical(booth, old booth)

  if @is_resting() { return booth.drain() }

  // An arm that was stopped between stations rolls back to the one on its left.
  target = @orders.first().map(place_of) else (@place - @place % steps_between_stations)
  if @orders.first() is some(station) and @place == target and not @is_rising {
    @lower(station, edit booth)
  } else if @depth > 0 {
    @depth -= 1
    @is_rising = @is_rising and @depth > 0
  } else {
    @place += (target - @place).clamp(-1, 1)
  }
}

fn Arm.lower(edit self, station: Station, edit booth: Booth) {
  proved require @orders.first() == station and @place == place_of(station) and not @is_rising
  proved require booth.can_follow(@orders)

  @depth += 1
  if @depth < full_depth { return }
  carry_out(edit booth, station)
  _ = @orders.remove(0)
  @is_rising = true
}

fn carry_out(edit booth: Booth, station: Station) {
  proved require booth.can_follow([station])

  booth.work(station) catch _ {
    panic("an order is checked against the plan when it's given")
  }
}
