// Where a shift's money went.
import ./papers { Paper, by_paper }
import ./pay { best_pay, best_tip, pay_for, takings, tip }
import ./shift { Shift, demand }
import ./strip { Strip }

// Some possible takings, split into four amounts of cents.
pub data Account { taken: Int, lost_to_waiting: Int, lost_to_flaws: Int, not_delivered: Int }

spec fn Account.splits(self, possible: Int) -> Bool {
  @taken >= 0
    and @lost_to_waiting >= 0
    and @lost_to_flaws >= 0
    and @not_delivered >= 0
    and @taken + @lost_to_waiting + @lost_to_flaws + @not_delivered == possible
}

fn waiting_loss(strip: Strip) -> Int {
  best_tip - tip(strip.paper(), strip.look().grade(), strip.age)
}

fn flaws_loss(strip: Strip) -> Int {
  // Flaws are blamed exactly when there are some.
  claim result >= 0 and (result == 0) == strip.look().flaws.is_empty()

  best_pay(strip.paper()) - pay_for(strip) - waiting_loss(strip)
}

pub fn account_for(shift: Shift, paper: Paper) -> Account {
  claim result.splits(demand(shift.rota, paper) * by_paper(paper, 100, 80, 120))

  delivered = shift.album().filter(strip => strip.paper() == paper)
  Account {
    taken: takings(delivered),
    lost_to_waiting: delivered.sum(waiting_loss),
    lost_to_flaws: delivered.sum(flaws_loss),
    not_delivered: (demand(shift.rota, paper) - delivered.size) * best_pay(paper),
  }
}

pub fn total_account(shift: Shift) -> Account {
  claim result.splits(100 * shift.rota.customers)
  claim result.taken == takings(shift.album())

  accounts = Paper.all.map(paper => account_for(shift, paper))
  Account {
    taken: accounts.sum(account => account.taken),
    lost_to_waiting: accounts.sum(account => account.lost_to_waiting),
    lost_to_flaws: accounts.sum(account => account.lost_to_flaws),
    not_delivered: accounts.sum(account => account.not_delivered),
  }
}
