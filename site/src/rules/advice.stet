// What an old hand would do next. The advice is sound but doesn't look ahead, so it's enough for
// a quiet shift and leaves room to do better on a busy one.
import ./arm { put_back_ticks }
import ./booth { Booth }
import ./shift { Shift }
import ./strip { Station, Strip, following }

pub type Advice =
  | wait_for_customer
  | wait_for_baths
  | wait_for_arm
  | drain(before: Station)
  | lift(Station)
  | pass_on(Station)
  | soak_longer(Station)
  | make_room(Station)
  | too_weak(Station)
  | refilled_too_late(Station)
  | all_done

// README.md's rule for when a strip is done with its bath, written apart from the code's.
spec fn counts_as_done(strip: Strip) -> Bool {
  soak = strip.current_soak() else return false
  green = soak.needed(strip.paper())
  red = soak.longest(strip.paper())
  soak.ticks >= if green <= red { green } else { red - 10 }
}

spec fn ticks_before_red(strip: Strip) -> Int {
  soak = strip.current_soak() else return 0
  soak.longest(strip.paper()) - soak.ticks
}

// Whether a strip is at a bath, isn't done with it, and has no green ahead.
spec fn has_only_red_ahead(strip: Strip) -> Bool {
  soak = strip.current_soak() else return false
  not counts_as_done(strip)
    and not (soak.ticks < soak.needed(strip.paper()) <= soak.longest(strip.paper()))
}

// `next_step`, below, has the order of priority.
pub fn advise(shift: Shift) -> Advice {
  // It never sends the arm where there would be nothing that it could do.
  claim if result.station() is some(to) { shift.booth.can_follow(shift.arm.orders + [to]) }

  // Nor does it ask for an order that the arm would refuse or ignore.
  claim if result.station() is some(to) {
    shift.arm.orders.size < 4 and not shift.arm.is_repeat(to)
  }

  // It never says to wait for an idle arm, or for a customer or a green that isn't coming.
  claim if result == :wait_for_arm { not shift.arm.is_resting() }
  claim if result == :wait_for_customer { shift.booth.strips.size < shift.rota.customers }
  claim if result == :wait_for_baths {
    any strip in shift.plan().strips {
      strip.current_soak() is some(soak)
        and soak.ticks < soak.needed(strip.paper()) <= soak.longest(strip.paper())
    }
  }

  // It says to let it soak only if every soaking strip that isn't done has a green ahead, both now
  // and once the arm has carried out its orders.
  claim if result == :wait_for_baths {
    (every i, strip in shift.booth.strips {
      shift.booth.held == i or not has_only_red_ahead(strip)
    }) and every strip in shift.plan().strips { not has_only_red_ahead(strip) }
  }

  // It never says that a strip needs longer when putting it back would take it into the red.
  claim if result is :soak_longer(station) {
    shift.plan().carried() is some(strip)
      and strip.station == station
      and ticks_before_red(strip) >= 8
  }

  // It never calls a fresh bath too weak.
  claim if result is :too_weak(station) and station.bath is some(bath) {
    shift.plan().strength(bath) < 100
  }

  // It never says that the work is done while a customer has yet to sit.
  claim if result == :all_done { shift.booth.strips.size == shift.rota.customers }

  // It's the next step, unless that's an order that the arm isn't ready for, or says that all is
  // well while a strip with no green is still in its bath.
  spec planned = next_step(shift)
  spec must_catch_up = if planned.station() is some(to) {
    shift.arm.orders.size == 4 or shift.arm.is_repeat(to)
  } else {
    planned is :wait_for_baths | :wait_for_customer | :all_done
      and any i, strip in shift.booth.strips { shift.booth.held != i and has_only_red_ahead(strip) }
  }

  claim result == if must_catch_up { Advice.wait_for_arm } else { planned }

  step = next_step(shift)
  if is_ahead_of_arm(step, shift) { :wait_for_arm } else { step }
}

// The advice, in its order of priority. This goes by where the arm's orders will leave things, so
// it's never what was just ordered.
fn next_step(shift: Shift) -> Advice {
  booth = shift.plan()
  if booth.carried() is some(strip) { return advise_carrying(booth, strip) }
  if bath_to_lift_from(booth) is some(station) { return :lift(station) }
  if can_start_a_strip(booth) { return :lift(:camera) }
  if warning(booth) is some(advice) { return advice }
  if is_any_bath_in_use(booth) { return :wait_for_baths }
  if shift.pose() is none { :all_done } else { :wait_for_customer }
}

pub proof fn next_step_keeps_its_priorities(shift: Shift) {
  spec step = next_step(shift)

  // It lifts only a done strip from a bath, and leaves none there that could move on.
  claim if step is :lift(station) and station != :camera {
    any strip in shift.plan().strips { strip.station == station and counts_as_done(strip) }
  }

  claim if shift.plan().held is none {
    every strip in shift.plan().strips {
      if counts_as_done(strip) and shift.plan().has_room_after(strip.station) {
        step is :lift(station) and station != :camera
      }
    }
  }

  // With nothing to move, it gives any warning that there is, whatever else is soaking.
  claim if shift.plan().held is none and warning(shift.plan()) is some(advice) {
    step is :lift(_) or step == advice
  }
}

// A step is meant for when the arm has carried out its orders. Until then, the arm may not take the
// order that the step asks for, and a step that says all is well may be untrue.
fn is_ahead_of_arm(step: Advice, shift: Shift) -> Bool {
  if step.station() is some(to) { return shift.arm.is_full() or shift.arm.is_repeat(to) }
  says_all_is_well = step is :wait_for_baths | :wait_for_customer | :all_done
  says_all_is_well and is_soaking_without_green(shift.booth)
}

fn advise_carrying(booth: Booth, strip: Strip) -> Advice {
  proved require booth.carried() == strip
  claim if result.station() is some(to) { booth.can_follow([to]) }

  // A strip needs longer exactly when it isn't done, and there's time to put it back.
  claim (result is :soak_longer(_)) == (not counts_as_done(strip) and ticks_before_red(strip) >= 8)

  if strip.station != :camera and not is_done(strip) and ticks_to_spare(strip) >= put_back_ticks {
    return :soak_longer(strip.station)
  }

  if not booth.has_room_after(strip.station) { return :make_room(strip.station) }
  next = following(strip.station)
  if booth.drops() > 0 { :drain(next) } else { :pass_on(next) }
}

// Of the strips that are done and have room to move on, the one that's nearest its red.
fn bath_to_lift_from(booth: Booth) -> Station? {
  claim if booth.held is none and result is some(station) { booth.can_follow([station]) }

  movable = booth.strips.filter(strip => is_done(strip) and booth.has_room_after(strip.station))
  strip = try movable.min_by(ticks_to_spare)
  strip.station
}

fn can_start_a_strip(booth: Booth) -> Bool {
  claim if result { booth.stations().has(:camera) }

  not booth.resting_at(:camera).is_empty() and booth.has_room_after(:camera)
}

// What to say about the strips that have no green to wait for.
fn warning(booth: Booth) -> Advice? {
  claim (result is none) == every strip in booth.strips { not has_only_red_ahead(strip) }

  // It never calls a fresh bath too weak.
  claim if result is some(:too_weak(station)) and station.bath is some(bath) {
    booth.strength(bath) < 100
  }

  // It names the one with the least time left, or on a tie the one nearest the slot. That one is
  // too late exactly when its bath was refilled under it.
  claim if result is some(advice) {
    any strip in booth.strips {
      was_refilled = strip.current_soak()?.refilled_at is not none
      has_only_red_ahead(strip)
        and advice
          == (if was_refilled {
            Advice.refilled_too_late(strip.station)
          } else {
            Advice.too_weak(strip.station)
          })
        and every other in booth.strips {
          if has_only_red_ahead(other) {
            ticks_before_red(strip) < ticks_before_red(other)
              or ticks_before_red(strip) == ticks_before_red(other)
                and Int(strip.station) >= Int(other.station)
          }
        }
    }
  }

  // The strips are oldest first, which settles a tie.
  strip = try booth.strips.filter(is_not_done_and_has_no_green).min_by(ticks_to_spare)
  was_refilled = strip.current_soak()?.refilled_at is not none
  if was_refilled { :refilled_too_late(strip.station) } else { :too_weak(strip.station) }
}

fn is_any_bath_in_use(booth: Booth) -> Bool {
  // The leading strip in the baths always has room to move on, so they can never jam.
  claim if result {
    any strip in booth.strips {
      strip.station.bath is not none and booth.has_room_after(strip.station)
    }
  }

  leader = booth.strips.first_where(strip => strip.station.bath is not none) else return false
  prove booth.has_room_after(leader.station)
  true
}

// The station to send the arm to, unless the advice is to wait.
pub fn Advice.station(self) -> Station? {
  match self {
    :lift(station) | :pass_on(station) | :soak_longer(station) | :make_room(station) => station
    :wait_for_customer | :wait_for_baths | :wait_for_arm | :drain(_) => none
    :too_weak(_) | :refilled_too_late(_) | :all_done => none
  }
}

fn is_done(strip: Strip) -> Bool {
  claim result == counts_as_done(strip)

  strip.current_soak() is some(soak) and soak.is_done(strip.paper())
}

fn is_not_done_and_has_no_green(strip: Strip) -> Bool {
  claim result == has_only_red_ahead(strip)

  strip.current_soak() is some(soak)
    and not soak.has_safe_span(strip.paper())
    and not is_done(strip)
}

fn is_soaking_without_green(booth: Booth) -> Bool {
  claim result == any i, strip in booth.strips { booth.held != i and has_only_red_ahead(strip) }

  for i, strip in booth.strips {
    if booth.held != i and is_not_done_and_has_no_green(strip) { return true }
  }

  false
}

fn ticks_to_spare(strip: Strip) -> Int {
  soak = strip.current_soak() else panic("only a strip in a bath has a time limit")
  soak.longest(strip.paper()) - soak.ticks
}
