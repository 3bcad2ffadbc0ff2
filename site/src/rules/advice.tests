import random
import ./baths { Bath, fresh_span }
import ./pay { takings }

// The advice on New Year's Eve, after each order has been given and followed by that many ticks.
fn advice_after(steps: [(Station, Int)], crowd: Int = 1) -> Advice {
  var shift = Shift(:new_year, crowd)
  for _ in 0..210 { shift.tick() }
  for (station, ticks) in steps {
    shift.order(station)
    for _ in 0..ticks { shift.tick() }
  }

  advise(shift)
}

test "the advice walks a strip through its first bath" {
  expect advise(Shift(:tuesday, 1)) == :wait_for_customer
  expect advice_after([]) == :lift(:camera)
  expect advice_after([(:camera, 0)]) == :pass_on(:developer)
  expect advice_after([(:camera, 0), (:developer, 75)]) == :wait_for_baths
  expect advice_after([(:camera, 0), (:developer, 76)]) == :lift(:developer)
  expect advice_after([(:camera, 0), (:developer, 76), (:developer, 22)]) == :drain(:rinse)
  expect advice_after([(:camera, 0), (:developer, 76), (:developer, 23)]) == :pass_on(:rinse)
}

test "the advice goes by the strip's own paper" {
  // Crowd 3 begins with Express and crowd 2 with Sepia. The dip comes after 16 ticks.
  (crowd, soak, drain) = each((3, 40, 9), (2, 80, 18))
  dip = [(Station.camera, 0), (Station.developer, 16 + soak)]
  expect advice_after([(:camera, 0), (:developer, 15 + soak)], crowd: crowd) == :wait_for_baths
  expect advice_after(dip, crowd: crowd) == :lift(:developer)
  expect advice_after(dip + [(Station.developer, 7 + drain)], crowd: crowd) == :drain(:rinse)
  expect advice_after(dip + [(Station.developer, 8 + drain)], crowd: crowd) == :pass_on(:rinse)
}

test "a strip that's lifted too soon, or with nowhere to go, should be put back" {
  expect advice_after([(:camera, 0), (:developer, 30), (:developer, 9)]) == :soak_longer(:developer)
  expect advice_after([
    (:camera, 0), (:developer, 76), (:developer, 0), (:rinse, 20),
    (:camera, 0), (:developer, 90), (:developer, 9),
  ]) == :make_room(:developer)
}

test "looking at the advice at least once a second, and acting at once, makes a quiet shift perfect" {
  ticks_per_look = each(1..=10)
  var shift = Shift(:tuesday, 1)
  while not shift.is_over() {
    if shift.arm.orders.is_empty() and advise(shift).station() is some(to) { shift.order(to) }
    for _ in 0..ticks_per_look { shift.tick() }
  }

  expect takings(shift.album()) == 400
}

test "a strip with no green that the arm is to deliver makes the advice wait for the arm" {
  // Four Glossies are rushed, and the last is left in a dryer at 40%.
  var shift = Shift(:tuesday, 1)
  for _ in 0..950 { shift.tick() }
  for number in 1..=4 {
    for from in Station.all[..if number < 4 { 5 } else { 4 }] {
      for station in [from, following(from)] { shift.order(station) }
      while not shift.arm.is_resting() { shift.tick() }
    }
  }

  expect advise(shift) == :too_weak(:dryer)
  for station in [Station.dryer, :slot] { shift.order(station) }
  expect advise(shift) == :wait_for_arm
  while shift.booth.held is none { shift.tick() }
  expect advise(shift) == :all_done
}

test "the advice finishes a shift from any muddle, and calls only a spent bath too weak" {
  var shift = Shift(:new_year, 1), rng = random.new(each(1..=12))
  for _ in 0..rng.below(2000) {
    shift.order(Station.all[rng.below(Station.all.size)]) catch _ {}
    shift.tick()
  }

  for _ in 0..3000 {
    advice = advise(shift)
    if advice.station() is some(to) { shift.order(to) }
    if advice is :too_weak(station) {
      bath = station.bath else panic("only a bath can be weak")
      span = fresh_span(shift.plan().resting_at(station)[0].paper(), bath)
      expect span.longest * shift.plan().strength(bath) < span.shortest * 100
    }

    if advice == :all_done { break }
    shift.tick()
  }

  expect shift.plan().resting_at(:slot).size == 10
}

// Every tick of a shift whose player never drains a strip, fears the red, and now and then clicks
// at random. So its baths are soon weak, and hold several strips with little green or none.
fn careless_shift(seed: Int) -> List<Shift> {
  var shift = Shift(:new_year, seed), rng = random.new(seed), moments = List<Shift>()
  while not shift.is_over() {
    if rng.chance(0.001) { shift.refill(Bath.all[rng.below(Bath.all.size)]) }
    near_red = shift.booth.strips.first_where(
      strip => strip.progress() == :early and ticks_to_spare(strip) <= 12
    )
    to = match advise(shift) {
      _ if rng.chance(0.02) => some(Station.all[rng.below(Station.all.size)])
      :wait_for_baths => near_red?.station
      :drain(next) => some(next)
      :soak_longer(from) if rng.chance(0.5) => some(following(from))
      advice => advice.station()
    }

    moments.push(shift)
    if to is some(station) {
      shift.order(station) catch _ {}
    }

    shift.tick()
  }

  moments
}

// The claims take a put-back to cost 8 ticks. This asks the arm.
test "a strip that needs longer can be put back and lifted again before the red" {
  var to_spare = List<Int>()
  for seed in 1..=60 {
    for shift in careless_shift(seed) {
      if advise(shift) is :soak_longer(station) {
        to_spare.push(ticks_to_spare(dip_again(shift, station)))
      }
    }
  }

  expect to_spare.min() == 0
}

// Puts back the strip on the arm, and lifts it again as soon as the arm can.
fn dip_again(take shift: Shift, station: Station) -> Strip {
  for _ in 0..2 {
    while shift.arm.is_repeat(station) { shift.tick() }
    shift.order(station)
  }

  while not shift.arm.orders.is_empty() { shift.tick() }
  shift.booth.carried() else panic("it has just been lifted")
}

test "the advice warns of the strip that's nearest its red, and on a tie the one nearest the slot" {
  var ties = 0, overtaken = 0
  for seed in 1..=60 {
    for shift in careless_shift(seed) {
      (:too_weak(station) | :refilled_too_late(station)) = advise(shift) else continue
      [ahead, behind] = shift.plan().strips.filter(is_not_done_and_has_no_green) else continue
      lead = ticks_to_spare(behind) - ticks_to_spare(ahead)
      expect station == if lead < 0 { behind.station } else { ahead.station }
      if lead == 0 { ties += 1 }
      if lead < 0 { overtaken += 1 }
    }
  }

  expect ties > 0 and overtaken > 0
}
