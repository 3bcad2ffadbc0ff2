import random

import ./advice { advise }
import ./shift { Rota }

// The four amounts for one customer, worked out from the rules' words.
fn model(paper: Paper, delivered: Strip?) -> [Int; 4] {
  (price, full_tip_until) = [(50, 500), (30, 450), (70, 750)][Int(paper)]
  strip = delivered else return [0, 0, 0, price + 50]
  grade = strip.look().grade()
  var shrink = min(max(strip.age - full_tip_until, 0) / 10, 50)
  while grade == :perfect and price + 50 - shrink < (price + 50) / 2 { shrink -= 1 }
  due = price + 50 - shrink
  taken = [due, due / 2, 0][Int(grade)]
  [taken, shrink, due - taken, 0]
}

fn amounts(account: Account) -> [Int; 4] {
  [account.taken, account.lost_to_waiting, account.lost_to_flaws, account.not_delivered]
}

test "however slowly a shift is played and whenever it ends, its accounts agree with a model" {
  seed = each(1..=30)
  var shift = Shift(each(Rota.all), seed), rng = random.new(seed)
  (late_start, ticks_per_look) = (rng.below(800), 1 + rng.below(20))
  for time in 0..rng.below(4000) {
    is_looking = time >= late_start and time % ticks_per_look == 0
    if is_looking and advise(shift).station() is some(to) { shift.order(to) }
    shift.tick()
  }

  var rows = [[0; 4]; 3], total = [0; 4]
  for i, sitting in shift.sittings {
    for column, cents in model(sitting.paper, shift.album().get(i)) {
      rows[Int(sitting.paper)][column] += cents
      total[column] += cents
    }
  }

  for paper in Paper.all {
    expect amounts(account_for(shift, paper)) == rows[Int(paper)]
  }

  expect amounts(total_account(shift)) == total
}
