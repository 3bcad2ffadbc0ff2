// The bar above the booth.
import /site/src/game
import /site/src/rules/pay { dollars }

pub view TopBar() {
  <header>
    <h1>"Inside the Photo Booth"</h1>
    <p class="wide-only">{game.shift.rota.title}</p>
    <p class="takings"><span class="wide-only">"Takings "</span><b>{dollars(game.takings)}</b></p>
  </header>
}
