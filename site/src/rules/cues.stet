// What there is to hear in a tick. It's worked out by comparing the shift before and after, so
// that the rules needn't know about sound.
import ./baths { Progress }
import ./look { Grade }
import ./shift { Shift }
import ./strip { Strip }

pub type Cue = flash | new_strip | clip | drip | timer(Progress) | delivered(Grade)

pub fn cues(before: Shift, after: Shift) -> List<Cue> {
  var heard = List<Cue>()
  if flashes(after) > flashes(before) { heard.push(:flash) }
  if after.booth.strips.size > before.booth.strips.size { heard.push(:new_strip) }
  if after.booth.held != before.booth.held {
    heard.push(:clip)
  } else if after.booth.drops() < before.booth.drops() {
    heard.push(:drip)
  }

  for i, was in before.booth.strips {
    if strip_cue(was, after.booth.strips[i]) is some(cue) { heard.push(cue) }
  }

  heard
}

fn flashes(shift: Shift) -> Int { shift.pose()?.taken.size else 0 }

fn strip_cue(was: Strip, now: Strip) -> Cue? {
  if now.station == :slot and was.station != :slot { return :delivered(now.look().grade()) }
  progress = try now.progress()
  if now.station != was.station or was.progress() == progress { return none }
  :timer(progress)
}
