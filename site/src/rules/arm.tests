import ./papers { Paper }
import ./people { Sitting, crowd }

data Bench { arm: Arm, booth: Booth }

// Two strips wait at the camera, of which the second is Glossy, and the arm has been given these
// orders.
fn bench_with(orders: [Station], first: Paper = :glossy) -> Bench {
  var bench = Bench { arm: Arm(), booth: Booth() }
  for i, sitting in crowd(1, 2) {
    bench.booth.expose(Sitting { ..sitting, paper: [first, :glossy][i] })
  }

  for station in orders { bench.order(station) }
  bench
}

fn Bench.order(edit self, station: Station) { @arm.order(station, @booth) }

fn Bench.run(edit self, ticks: Int) {
  for _ in 0..ticks { @arm.tick(edit @booth) }
}

test "a lift takes 4 ticks, and the next station is reached and dipped in 12 more" {
  var bench = bench_with([:camera, :developer])
  bench.run(3)
  expect bench.booth.held is none
  bench.run(1)
  expect bench.booth.held == 0
  bench.run(11)
  expect bench.booth.strips[0].station == :camera
  bench.run(1)
  expect bench.booth.strips[0].station == :developer and bench.booth.held is none
}

test "an order is judged by where the earlier orders will leave things" {
  expect bench_with([:developer]) fails Refusal.empty(:developer)
  expect bench_with([:camera, :fixer]) fails Refusal.out_of_order(:developer)
  expect bench_with([:camera, :developer, :camera, :developer]) fails Refusal.occupied(:developer)
}

test "the arm remembers four orders and no more" {
  var bench = bench_with([:camera, :developer])
  bench.run(20)
  for station in [Station.developer, :rinse, :camera, :developer] { bench.order(station) }
  expect bench.order(:rinse) fails Refusal.too_many_orders
}

test "an order that's repeated before the arm is back up counts once" {
  (delay, held) = each((0, some(0)), (7, some(0)), (8, none))
  var bench = bench_with([:camera])
  bench.run(delay)
  bench.order(:camera)
  bench.run(30)
  expect bench.booth.held == held
}

test "a strip drains while the arm rests, and not while it moves" {
  (pause, strength) = each((0, 85), (6, 91), (15, 100))
  var bench = bench_with([:camera, :developer])
  bench.run(20)
  bench.order(:developer)
  bench.run(8 + pause)
  bench.order(:rinse)
  bench.run(8)
  expect bench.booth.strength(:rinse) == strength
}

test "stopping the arm at any point before the dip leaves the strip in its clip, over a station" {
  var bench = bench_with([:camera, :developer])
  bench.run(each(4..16))
  bench.arm.stop()
  bench.run(4)
  expect bench.arm.is_resting() and bench.booth.held == 0
}

test "each paper has its own drops to drain, and wears the developer by its own amount" {
  (paper, pause, developer, rinse) = each(
    (Paper.express, 0, 99, 91),
    (Paper.express, 8, 99, 97),
    (Paper.express, 9, 99, 100),
    (Paper.sepia, 0, 96, 82),
    (Paper.sepia, 17, 96, 97),
    (Paper.sepia, 18, 96, 100),
  )
  var bench = bench_with([:camera, :developer], first: paper)
  bench.run(20)
  bench.order(:developer)
  bench.run(8 + pause)
  bench.order(:rinse)
  bench.run(8)
  expect bench.booth.strength(:developer) == developer and bench.booth.strength(:rinse) == rinse
}
