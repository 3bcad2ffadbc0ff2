// Where a shift's money went.
import ./papers { Paper, by_paper }
import ./pay { best_pay, best_tip, pay_for, tip }
import ./people { Sitting }
import ./shift { Shift, demand }
import ./strip { Strip }

// Some possible takings, split into four amounts of cents.
pub data Account {
  taken: Int = 0,
  lost_to_waiting: Int = 0,
  lost_to_flaws: Int = 0,
  not_delivered: Int,
}

spec fn Account.splits(self, possible: Int) -> Bool {
  @taken >= 0
    and @lost_to_waiting >= 0
    and @lost_to_flaws >= 0
    and @not_delivered >= 0
    and @taken + @lost_to_waiting + @lost_to_flaws + @not_delivered == possible
}

fn waiting_loss(strip: Strip) -> Int {
  // It's a cent for each second too long, for as long as the tip shrinks, even on a spoiled strip.
  spec seconds_late = max(strip.age - by_paper(strip.sitting.paper, 500, 450, 750), 0) / 10
  spec is_perfect_express = strip.sitting.paper == :express and strip.look().flaws.is_empty()
  claim result == min(seconds_late, if is_perfect_express { 40 } else { 50 })

  best_tip - tip(strip.paper(), strip.look().grade(), strip.age)
}

fn flaws_loss(strip: Strip) -> Int {
  // Flaws are blamed exactly when there are some.
  claim result >= 0 and (result == 0) == strip.look().flaws.is_empty()

  best_pay(strip.paper()) - pay_for(strip) - waiting_loss(strip)
}

spec fn on_paper(strips: [Strip], paper: Paper) -> [Strip] {
  strips.filter(strip => strip.sitting.paper == paper)
}

pub fn account_for(shift: Shift, paper: Paper) -> Account {
  claim result.splits(demand(shift.rota, paper) * by_paper(paper, 100, 80, 120))

  // Each amount comes from this paper's own strips, and what's left is lost to flaws.
  spec own = on_paper(shift.album(), paper)
  claim result.taken == own.sum(pay_for)
  claim result.lost_to_waiting == own.sum(waiting_loss)
  claim result.not_delivered
    == (demand(shift.rota, paper) - own.size) * by_paper(paper, 100, 80, 120)

  delivered = shift.album().filter(strip => strip.paper() == paper)
  prove delivered == on_paper(shift.album(), paper)
  proof deliveries_are_within_demand(shift.booth.strips, shift.sittings, paper)
  settle(delivered, paper, demand(shift.rota, paper))
}

// At first nothing is delivered, and each strip moves its share to the other three amounts.
fn settle(delivered: [Strip], paper: Paper, demanded: Size) -> Account {
  proved require delivered.size <= demanded and every strip in delivered { strip.paper() == paper }
  claim result.splits(demanded * best_pay(paper))
  claim result.taken == delivered.sum(pay_for)
  claim result.lost_to_waiting == delivered.sum(waiting_loss)
  claim result.not_delivered == (demanded - delivered.size) * best_pay(paper)

  var account = Account { not_delivered: demanded * best_pay(paper) }
  for i, strip in delivered {
    invariant account.taken == delivered[..i].sum(pay_for)
    invariant account.lost_to_waiting == delivered[..i].sum(waiting_loss)
    invariant account.not_delivered == (demanded - i) * best_pay(paper)

    account.taken += pay_for(strip)
    account.lost_to_waiting += waiting_loss(strip)
    account.lost_to_flaws += flaws_loss(strip)
    account.not_delivered -= best_pay(paper)
  }

  account
}

pub fn total_account(shift: Shift) -> Account {
  claim result.splits(100 * shift.rota.customers)
  claim result.taken == shift.album().sum(pay_for)

  accounts = Paper.all.map(paper => account_for(shift, paper))
  Account {
    taken: accounts.sum(account => account.taken),
    lost_to_waiting: accounts.sum(account => account.lost_to_waiting),
    lost_to_flaws: accounts.sum(account => account.lost_to_flaws),
    not_delivered: accounts.sum(account => account.not_delivered),
  }
}

proof fn deliveries_are_within_demand(strips: [Strip], sittings: [Sitting], paper: Paper) {
  require strips.size <= sittings.size and every i, strip in strips { strip.sitting == sittings[i] }
  claim on_paper(strips.filter(strip => strip.station == :slot), paper).size
    <= sittings.count(sitting => sitting.paper == paper)

  if not strips.is_empty() {
    deliveries_are_within_demand(strips[1..], sittings[1..], paper)
  }
}
