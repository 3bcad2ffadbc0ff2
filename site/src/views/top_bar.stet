// The bar above the booth.
import icons { Icon }

import /site/src/game
import /site/src/sound
import /site/src/rules/pay { dollars }

pub view TopBar() {
  <header class.playing={game.screen == :booth}>
    <h1>"Inside the Photo Booth"</h1>
    <p class="rota wide-only">{game.shift.rota.title}</p>
    <p class="takings"><span class="wide-only">"Takings "</span><b>{dollars(game.takings)}</b></p>
    <button
      class="ghost icon"
      aria-label="Mute"
      aria-pressed={sound.is_muted}
      data-tip="Sound on or off"
      on.click={sound.toggle()}
    >
      <Icon name={if sound.is_muted { icons.volume_x } else { icons.volume_2 }}/>
    </button>
    if game.screen == :booth {
      <button
        class="ghost icon"
        aria-label="Pause"
        data-tip="Pause"
        data-tip-keys="P"
        on.click={game.set_paused(true)}
      >
        <Icon name={icons.pause}/>
      </button>
    }
  </header>
}
