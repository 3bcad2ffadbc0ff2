// The shift that's being played, and the clock that drives it.
import ./rules/baths { Bath, ticks_per_second }
import ./rules/shift { Shift }
import ./rules/strip { Station }

pub var shift = Shift(:tuesday, 1)

pub live plan = @shift.arm.plan(@shift.booth)

// How much of the next tick has gone by, from 0 to 1.
pub var tick_fraction = 0.0

// A hidden tab gets no frames, and nobody should come back to find their strips ruined.
const longest_frame_ms = 250.0

task keep_time {
  run while not @shift.is_over()

  var last_frame = await Window.next_frame()
  loop {
    now = await Window.next_frame()
    @tick_fraction += min(now - last_frame, longest_frame_ms) * F64(ticks_per_second) / 1000.0
    last_frame = now
    while @tick_fraction >= 1.0 {
      @tick_fraction -= 1.0
      @shift.tick()
    }
  }
}

pub fn order(station: Station) {
  @shift.order(station) catch _ { return }
}

pub fn renew(bath: Bath) { @shift.renew(bath) }
