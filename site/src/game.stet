// The shift that's being played, and the clock that drives it.
import router

import ./albums
import ./records
import ./sight
import ./sound
import ./rules/cues { cues }
import ./rules/advice { advise }
import ./rules/booth { Refusal }
import ./rules/baths { Bath, ticks_per_second }
import ./rules/kept { KeptAlbum }
import ./rules/pay
import ./rules/shift { Rota, Shift }
import ./rules/strip { Station }

pub type Screen = welcome | booth | summary | kept(KeptAlbum)

pub var screen = Screen.welcome
pub var is_paused = false
pub var shift = Shift(:tuesday, 1)

// This is the position in `album_on_show` of the strip that's being looked at closely.
pub var inspected: Size? = none

live is_attended = @screen == :booth and not @is_paused and @inspected is none
pub live is_running = @is_attended and not sight.are_timers_hidden
pub live plan = @shift.plan()
pub live album = @shift.album()
pub live album_on_show = if @screen is :kept(kept) { kept.strips } else { @album }
pub live takings = pay.takings(@album)
pub live advice = advise(@shift)

// The tab may be closed at any moment, so what has been earned is always on record already.
tested claim @takings <= (records.best(@shift.rota) else 0)

task keep_record {
  restart on @takings

  records.record(@shift.rota, @takings)
}

// This is why the last order was refused, for as long as that's shown.
pub var refusal: Refusal? = none

// How much of the next tick has gone by, from 0 to 1.
pub var tick_fraction = 0.0

// If the browser stalls, the shift slows down, so that no strip is ruined between two frames.
const longest_frame_ms = 250.0

task keep_time {
  run while @is_running

  var last_frame = await Window.next_frame()
  loop {
    now = await Window.next_frame()
    @tick_fraction += min(now - last_frame, longest_frame_ms) * F64(ticks_per_second) / 1000.0
    last_frame = now
    while @tick_fraction >= 1.0 {
      @tick_fraction -= 1.0
      tick()
    }
  }
}

fn tick() {
  claim Shift.tick.calls.size == 1

  before = @shift
  @shift.tick()
  if @shift.album().size > before.album().size { albums.keep(@shift) }
  for cue in cues(before, @shift) { sound.play(cue) }
}

task pause_when_away {
  run while @is_attended

  await Window.wait_for(["blur", "visibilitychange"])
  @is_paused = true
}

// The last customer gets a moment to react before the summary appears.
task end_shift {
  run while @is_attended and @shift.is_over()

  await sleep(2s)
  finish()
}

pub fn start(rota: Rota) {
  // An address such as "?crowd=7" brings the same customers every time.
  seed = router.query("crowd")?.to_int() else Random.below(1_000_000)
  @shift = Shift(rota, seed)
  @refusal = none
  @screen = :booth
  sound.switch_on()
}

pub fn set_paused(is_on: Bool) { @is_paused = is_on }

pub fn inspect(index: Size?) { @inspected = index }

pub fn finish() {
  @is_paused = false
  @screen = :summary
}

pub fn open_album(kept: KeptAlbum) { @screen = :kept(kept) }

pub fn leave() { @screen = :welcome }

pub fn order(station: Station) {
  @refusal = none
  @shift.order(station) catch reason { show_refusal(reason) }
}

action show_refusal(reason: Refusal) {
  restart if running

  @refusal = reason
  await sleep(2500ms)
  @refusal = none
}

pub fn stop_arm() { @shift.stop_arm() }

pub fn refill(bath: Bath) { @shift.refill(bath) }
