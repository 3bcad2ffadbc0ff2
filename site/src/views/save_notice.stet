// Says that something couldn't be saved. Stet's own notice would float over the controls, so every
// slot in the browser's storage turns that off, and is listed here.
import /site/src/albums
import /site/src/game
import /site/src/records
import /site/src/sound

pub view SaveNotice() {
  if albums.has_failed(game.shift.rota) or records.has_failed or sound.has_failed {
    <div class="save-notice" role="alert">
      <span class="brief">"Couldn't save"</span>
      <span class="full">"Your changes couldn't be saved on this device."</span>
    </div>
  }
}
