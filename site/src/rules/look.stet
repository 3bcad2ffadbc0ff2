// How a picture comes out. Nothing goes into this but the strip's soaks and its paper.
import ./baths { Bath, Soak, full_strength }
import ./papers { Paper, by_paper }

pub table Fault | title: Str | cause: Str {
  pale          | "Pale"     | "Too little developer, so the picture barely came up."
  muddy         | "Muddy"    | "Too long in the developer, so the shadows ran together."
  streaked      | "Streaked" | "Too little rinsing, so developer ran down the paper."
  warped        | "Warped"   | "Too long in the rinse, so the picture swelled and slid."
  fogged        | "Fogged"   | "Too little fixer, so the light turned it violet."
  bleached      | "Bleached" | "Too long in the fixer, which ate into the picture."
  smudged       | "Smudged"  | "Too little drying, so it took a thumbprint."
  scorched      | "Scorched" | "Too long in the dryer, which toasted the edges."
}

table too_little(bath: Bath) -> Fault {
  :developer => :pale
  :rinse     => :streaked
  :fixer     => :fogged
  :dryer     => :smudged
}

table too_long(bath: Bath) -> Fault {
  :developer => :muddy
  :rinse     => :warped
  :fixer     => :bleached
  :dryer     => :scorched
}

pub const worst_severity = 100

// Flaws whose severities add up to this much spoil a strip.
const spoiling_severity = 50

pub data Flaw { key fault: Fault, severity: Int } where 1 <= severity <= worst_severity

// README.md's table of safe spans, written apart from the tables that the code uses.
spec fn is_cause(soak: Soak, paper: Paper, fault: Fault) -> Bool {
  work = match soak.refilled_at {
    none => soak.ticks * soak.strength
    some(ticks) => ticks * soak.strength + (soak.ticks - ticks) * 100
  }

  match fault {
    :pale => soak.bath == :developer and work < by_paper(paper, 60, 40, 80) * 100
    :muddy => soak.bath == :developer and soak.ticks > by_paper(paper, 100, 80, 140)
    :streaked => soak.bath == :rinse and work < by_paper(paper, 40, 30, 60) * 100
    :warped => soak.bath == :rinse and soak.ticks > by_paper(paper, 80, 70, 120)
    :fogged => soak.bath == :fixer and work < by_paper(paper, 80, 50, 100) * 100
    :bleached => soak.bath == :fixer and soak.ticks > by_paper(paper, 150, 120, 190)
    :smudged => soak.bath == :dryer and work < by_paper(paper, 70, 40, 90) * 100
    :scorched => soak.bath == :dryer and soak.ticks > by_paper(paper, 140, 120, 180)
  }
}

// A flaw's severity is the percentage of the bath's work that was left undone, or the number of
// ticks by which the strip overstayed. In a very weak bath it can have both.
pub fn flaws_of(soak: Soak, paper: Paper) -> List<Flaw> {
  claim result.is_empty() == (soak.needed(paper) <= soak.ticks <= soak.longest(paper))

  // A flaw blames the bath that caused it, and never says that a short soak was a long one.
  claim every fault: Fault {
    result.count(flaw => flaw.fault == fault) == if is_cause(soak, paper, fault) { 1 } else { 0 }
  }

  var flaws = List<Flaw>()
  percent_done = soak.work() / soak.shortest(paper)
  if percent_done < 100 {
    flaws.push(Flaw { fault: too_little(soak.bath), severity: 100 - percent_done })
  }

  overstay = soak.ticks - soak.longest(paper)
  if overstay > 0 {
    flaws.push(Flaw { fault: too_long(soak.bath), severity: min(overstay, worst_severity) })
  }

  flaws
}

pub data Look { flaws: List<Flaw> = [] }

pub fn Look.of(soaks: [Soak], paper: Paper) -> Look {
  // A picture is flawless exactly when every bath did all its work, and none kept it too long.
  claim result.flaws.is_empty() == every soak in soaks {
    soak.work() >= soak.shortest(paper) * full_strength and soak.ticks <= soak.longest(paper)
  }

  Look { flaws: soaks.flat_map(soak => flaws_of(soak, paper)) }
}

// This is 0 for a fault that the picture doesn't have.
pub fn Look.severity(self, fault: Fault) -> Int {
  @flaws.first_where(flaw => flaw.fault == fault)?.severity else 0
}

// Of two faults that are equally bad, this is the one from the earlier bath.
pub fn Look.worst(self) -> Fault? { @flaws.min_by(flaw => -flaw.severity)?.fault }

pub fn Look.verdict(self) -> Str { @worst()?.title else "Perfect" }

pub type Grade = perfect | passable | spoiled

pub fn Look.grade(self) -> Grade {
  claim (result == :perfect) == @flaws.is_empty()
  claim (result == :spoiled) == (@flaws.sum(flaw => flaw.severity) >= 50)

  if @flaws.is_empty() { return :perfect }
  if @flaws.sum(flaw => flaw.severity) < spoiling_severity { :passable } else { :spoiled }
}
