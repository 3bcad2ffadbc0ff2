// What customers pay, in cents, and how many stars a shift earns.
import ./look { Grade }
import ./strip { Strip }

const price = 50
const best_tip = 50
pub const best_pay = price + best_tip

// A customer tips in full after a wait of this many ticks, and a cent less for each second more.
const patience = 500

pub fn pay(grade: Grade, waited: Size) -> Int {
  claim 0 <= result <= best_pay
  claim (result == 0) == (grade == :spoiled)

  tip = (best_tip - (waited - patience) / 10).clamp(0, best_tip)
  match grade {
    :perfect => price + tip
    :passable => (price + tip) / 2
    :spoiled => 0
  }
}

// Nobody earns more by rushing out a flawed strip, or by keeping a customer waiting.
pub proof fn care_always_pays(grade: Grade, short: Size, long: Size) {
  claim pay(:perfect, long) >= pay(grade, short) or grade == :perfect
  claim if short <= long { pay(grade, short) >= pay(grade, long) }
}

pub fn pay_for(strip: Strip) -> Int { pay(strip.look().grade(), strip.age) }

// The same goes for real strips, which are what the page pays for.
pub proof fn care_pays_for_strips(a: Strip, b: Strip) {
  claim if a.look().flaws.is_empty() and not b.look().flaws.is_empty() { pay_for(a) >= pay_for(b) }
  claim if a.soaks == b.soaks and a.age <= b.age { pay_for(a) >= pay_for(b) }
  claim (pay_for(a) == 0) == (a.look().grade() == :spoiled)
}

pub fn takings(album: [Strip]) -> Int { album.sum(pay_for) }

// Each star takes this percentage of the most that the customers could have paid.
pub const star_percents = [40, 60, 80]

pub fn stars(cents: Int, customers: Size) -> Int {
  star_percents.count(percent => cents * 100 >= percent * customers * best_pay)
}

// Writes an amount such as "$1.05".
pub fn dollars(cents: Int) -> Text { "${cents / 100}.{(cents % 100).zero_pad(2)}" }
