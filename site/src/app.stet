import widgets/tooltips

import ./game
import ./keys
import ./views/pause { Pause }
import ./views/album { Album }
import ./views/close_up { CloseUp }
import ./views/coach { Coach }
import ./views/front { Front }
import ./views/stations { Stations }
import ./views/summary { Summary }
import ./views/top_bar { TopBar }
import ./views/welcome { Welcome }

view Page() {
  <main class="dark" on.keydown={keys.press(event)}>
    if game.screen == :welcome {
      <Welcome/>
    } else {
      <TopBar/>
      if game.screen == :booth { <Cabinet/> } else { <Summary/> }
      <Album/>
    }
    if game.is_paused { <Pause/> }
    if game.inspected is some(index) { <CloseUp index={index}/> }
    <tooltips.Tooltips/>
  </main>
}

// Taking the focus also scrolls the booth into view.
view Cabinet() {
  <div class="booth" tabindex="-1" autofocus>
    <Front/>
    <section aria-label="Behind the wall"><Stations/><Coach/></section>
  </div>
}
