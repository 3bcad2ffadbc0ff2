// A shift's finished strips, with an empty mount for each one that's still to come.
import icons { Icon }

import /site/src/art/print { PrintPicture, print_id }
import /site/src/game
import /site/src/rules/kept { KeptAlbum }
import /site/src/rules/pay { dollars, pay_for }
import /site/src/rules/shift { Rota }
import /site/src/rules/strip { Strip }

// The screen for an album that was kept from an earlier shift.
pub view KeptAlbumScreen(album: KeptAlbum) {
  <div class="kept-album">
    <button autofocus on.click={game.leave()}>
      <Icon name={icons.chevron_left}/>"Back to the shifts"
    </button>
    <Album rota={album.rota} strips={album.strips} places={album.strips.size}/>
  </div>
}

pub view Album(rota: Rota, strips: [Strip], places: Size) {
  <section class="album" aria-labelledby="album-title">
    <h2 id="album-title">"Album of {rota.title}"</h2>
    if strips.is_empty() {
      <p>"Each strip that you deliver is pasted in here."</p>
    } else {
      <p>"Pick a strip to see how it was developed, or to save it."</p>
    }
    <ol style.max-width="{9 * places}rem">
      for i, strip in strips {
        <li>
          <button
            class="plain"
            aria-label="Look at {strip.sitting.person.name}'s strip"
            on.click={game.inspect(i)}
          >
            <Entry strip={strip}/>
          </button>
        </li>
      }
      for i in strips.size..places {
        <li class="mount" aria-hidden="true">{i + 1}</li>
      }
    </ol>
  </section>
}

view Entry(strip: Strip) {
  look = strip.look()

  <span class="taped">
    <PrintPicture sitting={strip.sitting} look={look} id={print_id(:album, strip.number)}/>
  </span>
  <span class="paper">{strip.paper().title}</span>
  <span class="caption">
    <b class="grade-{look.grade().name}">{look.verdict()}</b>" {dollars(pay_for(strip))}"
  </span>
}
