import ./game
import ./rules/strip { Station }
import ./views/darkroom { Darkroom }

view Page() {
  <main class="dark">
    <Darkroom/>
    for station in Station.all {
      <button on.click={game.order(station)}>{station.title}</button>
    }
  </main>
}
