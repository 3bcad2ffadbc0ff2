// The latest album of each kind of shift, which is kept in this browser.
import storage

import ./rules/kept { KeptAlbum }
import ./rules/shift { Rota, Shift }

// Each has its own key, so that one that can't be read takes nothing else with it.
live tuesday = storage.slot<KeptAlbum?>("album/tuesday", none)
live fair = storage.slot<KeptAlbum?>("album/fair", none)
live new_year = storage.slot<KeptAlbum?>("album/new_year", none)

pub fn latest(rota: Rota) -> KeptAlbum? {
  album = try match rota {
    :tuesday => @tuesday.value
    :fair => @fair.value
    :new_year => @new_year.value
  }

  if album.rota == rota { album } else { none }
}

// The kept album is replaced whole, so the strips of two tabs are never mixed.
pub fn keep(shift: Shift) {
  album = KeptAlbum.of(shift) else return
  match album.rota {
    :tuesday => @tuesday.set(album)
    :fair => @fair.set(album)
    :new_year => @new_year.set(album)
  }
}
