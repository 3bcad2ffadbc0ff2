// The first screen, which explains the job and offers the shifts.
import /site/src/albums
import /site/src/art/print { PrintPicture, print_id }
import /site/src/game
import /site/src/records
import /site/src/rules/pay { dollars }
import ./paper_table { PaperTable }
import ./summary { Stars }
import /site/src/rules/baths { Soak, ticks_per_second }
import /site/src/rules/look { Look }
import /site/src/rules/people { crowd }
import /site/src/rules/shift { Rota }

pub view Welcome() {
  <div class="welcome" tabindex="-1" autofocus>
    <Samples/>
    <div class="brief">
      <h1>"Inside the " <span>"Photo Booth"</span></h1>
      <p class="lead">
        "Behind the curtain, they pull faces. Behind the wall, you develop them, with four baths and one slow arm."
      </p>
      <ol>
        <li>
          <b>"Lift and dip. "</b>
          "Click a station, or press 1 to 6, to send the arm. Every strip needs developer, rinse, fixer and dryer."
        </li>
        <li>
          <b>"Watch the needles. "</b>
          "Take each strip out while its needle is in the green. A bath holds only one."
        </li>
        <li>
          <b>"Let it drip. "</b>
          "Pause after a lift, or the drops will weaken the next bath. But don't dawdle, since tips shrink as customers wait."
        </li>
      </ol>
      <div class="rotas" role="group" aria-label="Start a shift">
        for rota in Rota.all { <Offer rota={rota}/> }
      </div>
    </div>
    <section aria-labelledby="papers-title">
      <h2 id="papers-title">"Three papers, each with its own times"</h2>
      <p>"Quiet Tuesday is all Glossy. On the busy shifts, see what's coming and plan for it."</p>
      <PaperTable/>
    </section>
  </div>
}

view Offer(rota: Rota) {
  <div class="offer" role="group" aria-label={rota.title}>
    <Ticket rota={rota}/>
    if albums.latest(rota) is some(album) {
      <button on.click={game.open_album(album)}>"See the album"</button>
    }
  </div>
}

view Ticket(rota: Rota) {
  <button
    class="plain ticket"
    class.first={rota == :tuesday}
    aria-label="Start {rota.title}"
    on.click={game.start(rota)}
  >
    <b>{rota.title}</b>
    <small>"{rota.customers} customers, one every {rota.gap / ticks_per_second} seconds"</small>
    <small class="best">
      if records.best(rota) is some(cents) {
        "Best {dollars(cents)} "<Stars cents={cents} rota={rota}/>
      } else {
        "No takings yet"
      }
    </small>
    <span class="stub">"Start →"</span>
  </button>
}

// The samples go through the same rules as any other strip.
const sample_soaks = [
  Soak { bath: :developer, ticks: 32 },
  Soak { bath: :developer, ticks: 135 },
  Soak { bath: :rinse, ticks: 18 },
  Soak { bath: :developer, ticks: 80 },
]

view Samples() {
  <div class="samples">
    for i, sitting in crowd(5, sample_soaks.size) key i {
      look = Look.of([sample_soaks[i]], sitting.paper)
      <figure>
        <PrintPicture sitting={sitting} look={look} id={print_id(:sample, i)}/>
        <figcaption>{look.verdict()}</figcaption>
      </figure>
    }
  </div>
}
