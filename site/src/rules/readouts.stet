// What each station says about the strip that it has, or the one that's coming.
import ./baths { Bath, Progress, Soak }
import ./papers { Paper }
import ./shift { Shift }

// In an unused bath, `soak` is the one that the next strip would begin.
pub data Reading { paper: Paper, soak: Soak, is_in_use: Bool }

pub fn Reading.progress(self) -> Progress? {
  if @is_in_use { @soak.progress(@paper) } else { none }
}

// Whether a customer's strip has moved on from a bath. Customers are counted from 0.
spec fn is_past(shift: Shift, customer: Int, bath: Bath) -> Bool {
  shift.booth.strips.get(customer) is some(strip)
    and strip.soaks.size > Int(bath)
    and strip.station.bath != bath
}

pub fn reading_at(shift: Shift, bath: Bath) -> Reading? {
  // A bath shows its strip's own paper and soak, which it's judged by, even while it's on the arm.
  claim every strip in shift.booth.strips {
    if strip.station.bath == bath {
      result
        == Reading { paper: strip.sitting.paper, soak: strip.soaks[Int(bath)], is_in_use: true }
    }
  }

  // An unused one shows the paper of the first customer who has yet to use it, at its strength now.
  claim every i, sitting in shift.sittings {
    is_next = not is_past(shift, i, bath) and every j in 0..i { is_past(shift, j, bath) }
    soak = Soak { bath, ticks: 0, strength: shift.booth.strengths[Int(bath)] }
    if is_next and not shift.booth.is_in_use(bath) {
      result == Reading { paper: sitting.paper, soak, is_in_use: false }
    }
  }

  claim (result is none) == every i in 0..shift.sittings.size { is_past(shift, i, bath) }

  // Strips never overtake, so this is the oldest that's at the bath or short of it.
  strips = shift.booth.strips
  next = strips.find_where(strip => strip.station.bath == bath or strip.soaks.size <= Int(bath))
    else strips.size
  paper = try shift.sittings.get(next)?.paper
  if strips.get(next)?.soaks.get(Int(bath)) is some(soak) {
    return Reading { paper, soak, is_in_use: true }
  }

  Reading { paper, soak: Soak { bath, strength: shift.booth.strength(bath) }, is_in_use: false }
}

spec fn has_left_camera(shift: Shift, customer: Int) -> Bool {
  shift.booth.strips.get(customer) is some(strip)
    and (strip.station != :camera or shift.booth.held == customer)
}

// The paper of the oldest strip that's waiting at the camera, or else the sitter's.
pub fn next_from_camera(shift: Shift) -> Paper? {
  claim every i, sitting in shift.sittings {
    is_next = not has_left_camera(shift, i) and every j in 0..i { has_left_camera(shift, j) }
    if is_next { result == sitting.paper }
  }

  claim (result is none) == every i in 0..shift.sittings.size { has_left_camera(shift, i) }

  booth = shift.booth
  for i, strip in booth.strips {
    if strip.station == :camera and booth.held != i { return strip.paper() }
  }

  shift.sittings.get(booth.strips.size)?.paper
}
