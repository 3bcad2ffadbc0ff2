// The shift's finished strips, with an empty mount for each one that's still to come.
import /site/src/art/print { PrintPicture, print_id }
import /site/src/game
import /site/src/rules/pay { dollars, pay_for }
import /site/src/rules/strip { Strip }

pub view Album() {
  <section class="album" aria-labelledby="album-title">
    <h2 id="album-title">"Album of {game.shift.rota.title}"</h2>
    if game.album.is_empty() {
      <p>"Each strip that you deliver is pasted in here."</p>
    } else {
      <p>"Pick a strip to see how it was developed, or to save it."</p>
    }
    <ol style.max-width="{9 * game.shift.sittings.size}rem">
      for i, strip in game.album {
        <li>
          <button
            class="plain"
            aria-label="Look at {strip.sitting.person.name}'s strip"
            on.click={game.inspect(i)}
          >
            <Entry strip={strip}/>
          </button>
        </li>
      }
      for i in game.album.size..game.shift.sittings.size {
        <li class="mount" aria-hidden="true">{i + 1}</li>
      }
    </ol>
  </section>
}

view Entry(strip: Strip) {
  look = strip.look()

  <span class="taped">
    <PrintPicture sitting={strip.sitting} look={look} id={print_id(:album, strip.number)}/>
  </span>
  <span class="caption">
    <b class="grade-{look.grade().name}">{look.verdict()}</b>" {dollars(pay_for(strip))}"
  </span>
}
