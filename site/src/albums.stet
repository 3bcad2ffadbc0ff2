// The latest album of each kind of shift, which is kept in this browser.
import storage

import ./rules/kept { KeptAlbum }
import ./rules/shift { Rota, Shift }

// Each has its own key, so that one that can't be read takes nothing else with it.
live tuesday = storage.slot<KeptAlbum?>("album/tuesday", none, shows_notice: false)
live fair = storage.slot<KeptAlbum?>("album/fair", none, shows_notice: false)
live new_year = storage.slot<KeptAlbum?>("album/new_year", none, shows_notice: false)

pub fn latest(rota: Rota) -> KeptAlbum? {
  album = try match rota {
    :tuesday => @tuesday.value
    :fair => @fair.value
    :new_year => @new_year.value
  }

  if album.rota == rota { album } else { none }
}

// Whether the latest save of that kind of shift's album failed.
pub fn has_failed(rota: Rota) -> Bool {
  match rota {
    :tuesday => @tuesday.has_failed
    :fair => @fair.has_failed
    :new_year => @new_year.has_failed
  }
}

// The kept album is replaced whole, so the strips of two tabs are never mixed.
pub fn keep(shift: Shift) {
  album = KeptAlbum.of(shift) else return
  match album.rota {
    :tuesday => @tuesday.set(album)
    :fair => @fair.set(album)
    :new_year => @new_year.set(album)
  }
}
