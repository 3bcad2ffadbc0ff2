// The shift's finished strips, with an empty mount for each one that's still to come.
import /site/src/art/print { PrintPicture, print_id }
import /site/src/game
import /site/src/rules/pay { dollars, pay_for }
import /site/src/rules/strip { Strip }

pub view Album() {
  <section class="album" aria-labelledby="album-title">
    <h2 id="album-title">"Album of {game.shift.rota.title}"</h2>
    if game.album.is_empty() { <p>"Each strip that you deliver is pasted in here."</p> }
    <ol>
      for strip in game.album { <li><Entry strip={strip}/></li> }
      for i in game.album.size..game.shift.sittings.size {
        <li class="mount" aria-hidden="true">{i + 1}</li>
      }
    </ol>
  </section>
}

view Entry(strip: Strip) {
  look = strip.look()

  <span class="taped">
    <PrintPicture sitting={strip.sitting} look={look} id={print_id(:album, strip.number)}/>
  </span>
  <span class="caption">
    <b class="grade-{look.grade().name}">{look.verdict()}</b>" {dollars(pay_for(strip))}"
  </span>
}
