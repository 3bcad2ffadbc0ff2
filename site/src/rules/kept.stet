// A shift's album, in the form that outlasts the shift. It has whole strips, so their looks and pay
// come from the same rules as in play.
import json { Json }

import ./shift { Rota, Shift }
import ./strip { Strip }

// Saved text that breaks one of these claims can't be read.
pub type KeptAlbum { pub readonly rota: Rota, pub readonly strips: List<Strip> }
  claim 1 <= @strips.size <= @rota.customers
  claim every i, strip in @strips { strip.number == i + 1 and strip.station == :slot }

pub KeptAlbum is Json

pub fn KeptAlbum.of(shift: Shift) -> KeptAlbum? {
  // A shift has an album to keep from its first delivery on, and that has all its delivered strips.
  claim (result is none) == shift.album().is_empty()
  claim if result is some(kept) { kept.rota == shift.rota and kept.strips == shift.album() }

  strips = shift.album()
  if strips.is_empty() { none } else { KeptAlbum { rota: shift.rota, strips } }
}

// Saving loses nothing of a strip: not a face or their order, a soak or its customer's wait.
pub proof fn reads_back(album: KeptAlbum) {
  claim json.try_decode<KeptAlbum>(json.encode(album)) == album
}
