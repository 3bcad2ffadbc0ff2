// What customers pay, in cents, and how many stars a shift earns.
import ./baths { ticks_per_second }
import ./look { Grade }
import ./papers { Paper, by_paper }
import ./strip { Strip }

pub const best_tip = 50

pub fn best_pay(paper: Paper) -> Int { paper.price + best_tip }

// A customer tips a cent less for each second that they wait beyond their paper's patience.
pub fn tip(paper: Paper, grade: Grade, waited: Size) -> Int {
  spec seconds_late = max(waited - by_paper(paper, 500, 450, 750), 0) / 10
  claim result
    == max(50 - seconds_late, if paper == :express and grade == :perfect { 10 } else { 0 })

  (best_tip - (waited - paper.patience) / ticks_per_second).clamp(least_tip(paper, grade), best_tip)
}

// A perfect strip keeps enough of its tip to earn as much as a passable one can. Only Express is
// cheap enough to need any.
pub fn least_tip(paper: Paper, grade: Grade) -> Int {
  if grade == :perfect { max(best_pay(paper) / 2 - paper.price, 0) } else { 0 }
}

pub fn pay(paper: Paper, grade: Grade, waited: Size) -> Int {
  claim 0 <= result <= by_paper(paper, 100, 80, 120)
  claim (result == 0) == (grade == :spoiled)

  full_pay = paper.price + tip(paper, grade, waited)
  match grade {
    :perfect => full_pay
    :passable => full_pay / 2
    :spoiled => 0
  }
}

// Nobody earns more by rushing out a flawed strip, or by keeping a customer waiting.
pub proof fn care_always_pays(paper: Paper, grade: Grade, short: Size, long: Size) {
  claim pay(paper, :perfect, long) >= pay(paper, grade, short) or grade == :perfect
  claim if short <= long { pay(paper, grade, short) >= pay(paper, grade, long) }
}

pub fn pay_for(strip: Strip) -> Int {
  // A strip that isn't spoiled earns its own paper's price and tip, or half of that if it's flawed.
  spec grade = strip.look().grade()
  spec paper = strip.sitting.paper
  spec full_pay = by_paper(paper, 50, 30, 70) + tip(paper, grade, strip.age)
  claim if grade == :perfect { result == full_pay }
  claim if grade == :passable { result == full_pay / 2 }

  pay(strip.paper(), strip.look().grade(), strip.age)
}

// Care pays for real strips too, which are what the page pays for.
pub proof fn care_pays_for_strips(a: Strip, b: Strip) {
  spec is_same_paper = a.sitting.paper == b.sitting.paper
  claim if is_same_paper and a.look().flaws.is_empty() and not b.look().flaws.is_empty() {
    pay_for(a) >= pay_for(b)
  }

  claim if is_same_paper and a.soaks == b.soaks and a.age <= b.age { pay_for(a) >= pay_for(b) }
  claim (pay_for(a) == 0) == (a.look().grade() == :spoiled)
}

pub fn takings(album: [Strip]) -> Int { album.sum(pay_for) }

// On average, a shift's customers can pay this much each, whichever shift it is.
pub const best_pay_a_head = 100

// Each star takes this percentage of the most that the customers could have paid.
pub const star_percents = [40, 60, 80]

pub fn stars(cents: Int, customers: Size) -> Int {
  star_percents.count(percent => cents * 100 >= percent * customers * best_pay_a_head)
}

// Writes an amount such as "$1.05".
pub fn dollars(cents: Int) -> Text { "${cents / 100}.{(cents % 100).zero_pad(2)}" }
