// The bar above the booth.
import icons { Icon }

import /site/src/game
import /site/src/rules/pay { dollars }

pub view TopBar() {
  <header>
    <h1>"Inside the Photo Booth"</h1>
    <p class="wide-only">{game.shift.rota.title}</p>
    <p class="takings"><span class="wide-only">"Takings "</span><b>{dollars(game.takings)}</b></p>
    if game.screen == :booth {
      <button
        class="ghost icon"
        aria-label="Pause"
        data-tip="Pause"
        data-tip-keys="P"
        on.click={game.set_paused(true)}
      >
        <Icon name={icons.pause}/>
      </button>
    }
  </header>
}
