import ./pay { takings }
import ./strip { following }

fn Shift.run(edit self, ticks: Int) {
  for _ in 0..ticks { @tick() }
}

test "strips keep coming though the arm does nothing" {
  (ticks, strips, queue) = each((49, 0, 3), (50, 1, 2), (349, 1, 2), (350, 2, 1), (5000, 4, 0))
  var shift = Shift(:tuesday, 1)
  shift.run(ticks)
  expect shift.booth.resting_at(:camera).size == strips and shift.queue().size == queue
  expect not shift.is_over()
}

test "each strip has the faces that were being pulled when its four flashes fired" {
  var shift = Shift(each(Rota.all), 7), caught = List<Face>()
  while shift.pose() is some(before) {
    shift.tick()
    if shift.pose() is some(now) and now.taken.size > before.taken.size { caught.push(now.face) }
  }

  expect caught.size == 4 * shift.rota.customers
  for i, strip in shift.booth.strips { expect caught[4 * i..4 * i + 4] == strip.sitting.faces[..] }
}

test "there are two refills, and none is spent on a bath that's fresh" {
  var shift = Shift(:tuesday, 1)
  shift.run(50)
  for station in [Station.camera, :developer, :developer, :rinse, :rinse, :fixer, :fixer, :dryer] {
    shift.refill(:dryer)
    shift.order(station)
    shift.run(20)
  }

  // Each pause was 12 ticks, which left one drop on the strip.
  for bath in [Bath.dryer, :dryer, :fixer, :fixer, :rinse, :developer] { shift.refill(bath) }
  expect shift.booth.strengths == [98, 97, 100, 100] and shift.refills == 0
}

test "a refill doesn't dry the strip on the arm, which still weakens its next bath" {
  var shift = Shift(:tuesday, 1)
  shift.run(50)
  for station in [Station.camera, :developer, :developer, :rinse] {
    shift.order(station)
    shift.run(30)
  }

  for station in [Station.rinse, :fixer] { shift.order(station) }
  shift.run(6)
  shift.refill(:developer)
  expect shift.refills == 1 and shift.booth.drops() == 5
  shift.run(10)
  expect shift.booth.strengths == [100, 100, 85, 100]
}

type Act = order(Station) | advance(from: Station) | stop_arm | refill(Bath) | wait(ticks: u8)

test "whatever the player does, the soaks agree with a stopwatch" (acts: List<Act>) {
  _ = play_by_stopwatch(acts)
}

// Short lists of acts seldom get as far as a weak bath with a strip in it.
test "in long shifts, with baths refilled under their strips, the soaks agree with a stopwatch" {
  var refilled = Set<Bath>()
  for seed in 1..=30 {
    shift = play_by_stopwatch(random_acts(seed))
    for soak in shift.booth.strips.flat_map(strip => strip.soaks) {
      if soak.refilled_at is some(ticks) and 0 < ticks < soak.ticks { _ = refilled.add(soak.bath) }
    }
  }

  expect refilled.size == 4
}

fn random_acts(seed: Int) -> List<Act> {
  var rng = random.new(seed), acts = List<Act>()
  for _ in 0..300 {
    station = Station.all[rng.below(Station.all.size)]
    acts.push(match rng.below(20) {
      0 => :refill(Bath.all[rng.below(Bath.all.size)])
      1 => :stop_arm
      2..=6 => :order(station)
      7..=12 => :advance(station)
      else => :wait(u8(rng.below(40)))
    })
  }

  acts
}

// The stopwatch looks only at which strips are lying in the tanks before each tick, and at how
// strong those are.
fn play_by_stopwatch(acts: [Act]) -> Shift {
  var shift = Shift(:new_year, 1), stopwatch = Map<(Int, Bath), List<Int>>()
  shift.run(400)
  for act in acts {
    shift.act(act) catch _ { continue }
    :wait(ticks) = act else continue
    for _ in 0..ticks {
      for i, strip in shift.booth.strips {
        if strip.station.bath is some(bath) and shift.booth.held != i {
          stopwatch.get_or_insert((i, bath), []).push(shift.booth.strength(bath))
        }
      }

      shift.tick()
    }
  }

  for i, strip in shift.booth.strips {
    for soak in strip.soaks {
      strengths = stopwatch.get_or_insert((i, soak.bath), [])
      expect soak.ticks == strengths.size and soak.work() == strengths.sum()
    }
  }

  shift
}

fn Shift.act(edit self, act: Act) {
  match act {
    :order(station) => @order(station)
    :advance(from) => {
      @order(from)
      @order(following(from))
    }
    :stop_arm => @stop_arm()
    :refill(bath) => @refill(bath)
    :wait(_) => {}
  }
}

test "each crowd asks for just its shift's papers, in a sequence of its own, and is otherwise the same" {
  (rota, counts) =
    each((Rota.tuesday, [4, 0, 0]), (Rota.fair, [3, 2, 2]), (Rota.new_year, [4, 3, 3]))
  var sequences = Set<List<Paper>>()
  for seed in 1..=50 {
    sittings = Shift(rota, seed).sittings
    papers = sittings.map(sitting => sitting.paper)
    expect Paper.all.map(paper => papers.count(other => other == paper)) == counts
    expect Shift(rota, seed).sittings == sittings
    expect sittings.map(sitting => Sitting { ..sitting, paper: :glossy })
      == crowd(seed, rota.customers)
    _ = sequences.add(papers)
  }

  expect if rota == :tuesday { sequences.size == 1 } else { sequences.size >= 40 }
}

test "crowd 1 begins with Pearl and Nell and their recorded faces, in every kind of shift" {
  [pearl, nell, ..] = Shift(each(Rota.all), 1).sittings else panic("a shift has several customers")
  expect pearl.person.name == "Pearl" and nell.person.name == "Nell"
  expect pearl.faces.map(face => (face.expression, face.tilt))
    == [(:grin, 4), (:puffed, -7), (:cross_eyed, -6), (:scowl, 8)]
  expect nell.faces.map(face => (face.expression, face.tilt))
    == [(:kiss, -2), (:scowl, -7), (:wink, 3), (:smile, 10)]
}

// A player who never lets a strip drain, is often early, and now and then refills an unused bath.
// This returns the takings, the points of all the flaws and the time that the customers waited.
fn hasty_shift(rota: Rota, seed: Int) -> (Int, Int, Int) {
  var shift = Shift(rota, seed), rng = random.new(seed)
  while not shift.is_over() {
    bath = Bath.all[rng.below(Bath.all.size)]
    if rng.chance(0.02) and not shift.booth.is_in_use(bath) { shift.refill(bath) }
    if hasty_order(shift, bath, edit rng) is some(station) {
      shift.order(station) catch _ {}
    }

    shift.tick()
  }

  expect shift.refills == 0
  album = shift.album()
  points = album.flat_map(strip => strip.look().flaws).sum(flaw => flaw.severity)
  (takings(album), points, album.sum(strip => strip.age))
}

// The player's next click. It doesn't ask the advice, so the clicks stay the same if that changes.
fn hasty_order(shift: Shift, whim: Bath, edit rng: random.Rng) -> Station? {
  booth = shift.plan()
  if booth.carried() is some(strip) {
    from = strip.station
    if strip.progress() != :early {
      return if is_blocked(booth, from) { from } else { following(from) }
    }

    if shift.arm.is_full() or shift.arm.is_repeat(from) { return none }
    return if rng.chance(0.5) { following(from) } else { from }
  }

  var movable = List<(Int, Station)>(), is_waiting = false
  for strip in booth.strips {
    soak = strip.current_soak() else continue
    if strip.progress() == :early {
      is_waiting = is_waiting or soak.has_safe_span(strip.paper())
    } else if not is_blocked(booth, strip.station) {
      movable.push((soak.longest(strip.paper()) - soak.ticks, strip.station))
    }
  }

  if movable.min_by(((ticks_left, _)) => ticks_left) is some((_, from)) { return from }
  if not booth.resting_at(:camera).is_empty() and not is_blocked(booth, :camera) { return :camera }
  if is_waiting and rng.chance(0.02) { Station.all[Int(whim) + 1] } else { none }
}

fn is_blocked(booth: Booth, from: Station) -> Bool {
  following(from).bath is some(bath) and booth.is_in_use(bath)
}

test "nine hasty shifts come to their recorded takings, flaws and waits" {
  // These figures were recorded from the game, and not worked out by hand.
  (rota, seed, outcome) = each(
    (Rota.tuesday, 1, (248, 117, 1835)),
    (Rota.tuesday, 2, (200, 205, 1687)),
    (Rota.tuesday, 3, (150, 249, 1683)),
    (Rota.fair, 1, (240, 605, 4157)),
    (Rota.fair, 2, (230, 550, 3452)),
    (Rota.fair, 3, (150, 596, 4022)),
    (Rota.new_year, 1, (240, 1191, 6827)),
    (Rota.new_year, 2, (161, 1419, 7310)),
    (Rota.new_year, 3, (250, 1307, 7277)),
  )
  expect hasty_shift(rota, seed) == outcome
}
