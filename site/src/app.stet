import widgets/tooltips

import ./albums
import ./game
import ./keys
import ./sight
import ./rules/shift { Shift }
import ./views/pause { Pause }
import ./views/album { Album, KeptAlbumScreen }
import ./views/close_up { CloseUp }
import ./views/coach { Coach }
import ./views/front { Front }
import ./views/hold { Hold }
import ./views/stations { Stations }
import ./views/summary { Summary }
import ./views/top_bar { TopBar }
import ./views/welcome { Welcome }

// Only the clock lets time pass, so no click or key can cost a strip a tick.
claim never uses Shift.tick except [game.keep_time]

// Only the clock replaces a kept album, so no click or key can lose one.
claim never uses albums.keep except [game.keep_time]

view Page() {
  <main class="dark" on.keydown={keys.press(event)}>
    match game.screen {
      :welcome => <Welcome/>
      :kept(album) => <KeptAlbumScreen album={album}/>
      :booth | :summary => {
        <TopBar/>
        if game.screen == :booth { <Cabinet/> } else { <Summary/> }
        <Album rota={game.shift.rota} strips={game.album} places={game.shift.sittings.size}/>
      }
    }
    if game.is_paused { <Pause/> }
    if game.inspected is some(index) { <CloseUp index={index}/> }
    <tooltips.Tooltips/>
  </main>
}

view Cabinet() {
  task watch_timers { await sight.watch_timers() }

  <div id="booth" class="booth" tabindex="-1" on.keydown={keys.guard_controls(event)}>
    <Front/>
    <section class="behind-wall" aria-label="Behind the wall"><Stations/><Coach/></section>
  </div>
  if sight.are_timers_hidden { <Hold/> }
}
