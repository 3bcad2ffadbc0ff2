// The shift that's being played, and the clock that drives it.
import ./rules/advice { advise }
import ./rules/booth { Refusal }
import ./rules/baths { Bath, ticks_per_second }
import ./rules/shift { Shift }
import ./rules/strip { Station }

pub var shift = Shift(:tuesday, 1)

pub live plan = @shift.arm.plan(@shift.booth)
pub live album = @shift.album()
pub live advice = advise(@shift)

// This is why the last order was refused, for as long as that's shown.
pub var refusal: Refusal? = none

// How much of the next tick has gone by, from 0 to 1.
pub var tick_fraction = 0.0

// A hidden tab gets no frames, and nobody should come back to find their strips ruined.
const longest_frame_ms = 250.0

task keep_time {
  run while not @shift.is_over()

  var last_frame = await Window.next_frame()
  loop {
    now = await Window.next_frame()
    @tick_fraction += min(now - last_frame, longest_frame_ms) * F64(ticks_per_second) / 1000.0
    last_frame = now
    while @tick_fraction >= 1.0 {
      @tick_fraction -= 1.0
      @shift.tick()
    }
  }
}

pub fn order(station: Station) {
  @refusal = none
  @shift.order(station) catch reason { show_refusal(reason) }
}

action show_refusal(reason: Refusal) {
  restart if running

  @refusal = reason
  await sleep(2500ms)
  @refusal = none
}

pub fn cancel_orders() { @shift.cancel_orders() }

pub fn renew(bath: Bath) { @shift.renew(bath) }
