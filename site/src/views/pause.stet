// The dialog that's shown during a pause, which the player asks for or starts by leaving the
// window.
import widgets/dialog
import widgets/shortcuts

import ./paper_table { PaperTable }
import /site/src/game
import /site/src/keys

pub view Pause() {
  <dialog.Dialog
    class="pause"
    aria-label="Tea break"
    on.close={game.set_paused(false)}
    on.keydown={keys.press(event)}
  >
    <h2>"Tea break"</h2>
    <p>"The baths and the customers are all on hold."</p>
    <PaperTable/>
    <shortcuts.Sheet class="wide-only" commands={keys.commands}/>
    <footer>
      <button on.click={game.finish()}>"End the shift now"</button>
      <button class="primary" autofocus on.click={game.set_paused(false)}>"Carry on"</button>
    </footer>
  </dialog.Dialog>
}
