// The end of a shift, which is shown above its album.
import ./ledger { Ledger }
import ./save_notice { SaveNotice }
import /site/src/game
import /site/src/records
import /site/src/rules/look { Grade }
import /site/src/rules/pay { best_pay_a_head, dollars, star_percents, stars }
import /site/src/rules/shift { Rota }

pub view Summary() {
  rota = game.shift.rota

  <section class="summary" aria-label="End of the shift" tabindex="-1" autofocus>
    <p class="rating"><Stars cents={game.takings} rota={rota}/></p>
    <div>
      <h2>
        "You took {dollars(game.takings)} of a possible {dollars(rota.customers * best_pay_a_head)}"
      </h2>
      <p class="tally">{Grade.all.map(tally).join(" · ")}</p>
      if records.best(rota) is some(cents) {
        <p class="best">"Your best on this shift is {dollars(cents)}."</p>
      }
      <SaveNotice/>
    </div>
    <div class="row">
      <button on.click={game.start(rota)}>"Work it again"</button>
      <button class="primary" on.click={game.leave()}>"Choose a shift"</button>
    </div>
    <Ledger shift={game.shift}/>
  </section>
}

fn tally(grade: Grade) -> Text {
  "{game.album.count(strip => strip.look().grade() == grade)} {grade.name}"
}

pub view Stars(cents: Int, rota: Rota) {
  earned = stars(cents, rota.customers)

  <span role="img" aria-label="{earned} of {star_percents.size} stars">
    {"★".repeat(earned) + "☆".repeat(star_percents.size - earned)}
  </span>
}
