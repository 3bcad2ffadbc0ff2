// One line under the controls, which says what to do next or why an order was refused.
import icons { Icon }

import ./save_notice { SaveNotice }
import /site/src/game
import /site/src/words { advice_line, refusal_line }

pub view Coach() {
  <div id="coach" class="coach" class.refused={game.refusal is not none}>
    <Icon name={if game.refusal is none { icons.lightbulb } else { icons.triangle_alert }}/>
    <p role="status">{game.refusal.map(refusal_line) else advice_line(game.advice)}</p>
    <div class="corner">
      <SaveNotice/>
      <button class="small" disabled={game.shift.arm.orders.is_empty()} on.click={game.stop_arm()}>
        "Stop arm"
      </button>
    </div>
  </div>
}
