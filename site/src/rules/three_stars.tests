// A search for a way to play the busy shifts well, which shows that they can be won.
import ./arm { full_depth, place_of }
import ./pay { stars, takings }
import ./shift { Rota, Shift }
import ./strip { Station, following }

test "a player who plans for the papers can earn three stars on the busy shifts" {
  rota = each(Rota.new_year, Rota.fair)
  var plans: List<Shift> = [Shift(rota, each(1..=50))]

  // Each strip is moved five times. After each move, only the most promising plans are kept.
  for _ in 0..5 * rota.customers {
    plans = plans.flat_map(after_each_move).sorted_by(cost)
    plans.truncate(6)
  }

  expect plans.map(shift => stars(takings(shift.album()), rota.customers)).max() == 3
}

fn after_each_move(shift: Shift) -> List<Shift> {
  var shifts = List<Shift>()
  for from in Station.all {
    if from == :slot or not shift.booth.has_room_after(from) { continue }
    var next = copy shift
    if from == :camera { wait_for_camera(edit next) }
    if next.booth.resting_at(from).is_empty() { continue }
    move_along(edit next, from)
    shifts.push(next)
  }

  shifts
}

// The strips that are past saving, and then the time that customers have waited.
fn cost(shift: Shift) -> (Int, Int) {
  strips = shift.booth.strips
  flawed =
    strips.count(strip => strip.look().flaws.size > if strip.progress() == :early { 1 } else { 0 })
  (flawed, strips.sum(strip => strip.age))
}

fn move_along(edit shift: Shift, from: Station) {
  paper = shift.booth.resting_at(from)[0].paper()
  while shift.booth.resting_at(from)[0].current_soak() is some(soak) {
    journey = shift.arm.depth + (shift.arm.place - place_of(from)).abs() + full_depth
    if soak.ticks + journey >= soak.needed(paper) { break }
    shift.tick()
  }

  for station in [from, following(from)] {
    while shift.arm.is_repeat(station) { shift.tick() }
    shift.order(station)
    while not shift.arm.orders.is_empty() or shift.booth.drops() > 0 { shift.tick() }
  }
}

fn wait_for_camera(edit shift: Shift) {
  while shift.booth.resting_at(:camera).is_empty() and shift.pose() is not none { shift.tick() }
}
