// One strip from the album, beside an account of how it came to look that way.
import browser
import icons { Icon }
import extra/zoomable { Zoomable }
import widgets/dialog

import ./gauge { Gauge }
import /site/src/art/print { PrintPicture, print_id }
import /site/src/game
import /site/src/rules/baths { Soak, seconds }
import /site/src/rules/look { flaws_of }
import /site/src/rules/papers { Paper }
import /site/src/rules/pay { dollars, pay_for }
import /site/src/rules/strip { Strip }
import /site/src/words { remark, safe_span, soak_figures }

pub view CloseUp(index: Size) {
  strip = game.album_on_show.get(index) else return
  name = strip.sitting.person.name

  <dialog.Dialog class="close-up" aria-label="{name}'s strip" on.close={game.inspect(none)}>
    <div class="spread">
      <div id="loupe">
        <Zoomable
          label="The strip"
          fills={true}
          index={index}
          count={game.album_on_show.size}
          on.swipe={game.inspect(value)}
        >
          <div class="sheet">
            <PrintPicture
              sitting={strip.sitting}
              look={strip.look()}
              id={print_id(:close_up, strip.number)}
            />
          </div>
        </Zoomable>
      </div>
      <Report strip={strip}/>
    </div>
    <footer>
      <button
        class="icon"
        aria-label="Previous strip"
        disabled={index == 0}
        on.click={game.inspect(index - 1)}
      >
        <Icon name={icons.chevron_left}/>
      </button>
      <button
        class="icon"
        aria-label="Next strip"
        disabled={index + 1 == game.album_on_show.size}
        on.click={game.inspect(index + 1)}
      >
        <Icon name={icons.chevron_right}/>
      </button>
      <button class="end" on.click={save(name)}><Icon name={icons.download}/>"Save"</button>
      <button class="primary" on.click={game.inspect(none)}>"Close"</button>
    </footer>
  </dialog.Dialog>
}

fn save(name: Str) {
  picture = document.query_selector("#loupe .print") else return
  Files.download(File([XMLSerializer().serialize_to_string(picture)], "{name}.svg"))
}

view Report(strip: Strip) {
  look = strip.look()

  <div>
    <h2>"{strip.sitting.person.name}: {look.verdict()}"</h2>
    <q>{remark(strip)}</q>
    <p class="receipt">
      "Waited {seconds(strip.age)} s, and paid {dollars(pay_for(strip))} for a {look.grade().name} strip."
    </p>
    <h3>"{strip.paper().title} paper"</h3>
    <ol>
      for soak in strip.soaks { <SoakLine soak={soak} paper={strip.paper()}/> }
    </ol>
  </div>
}

view SoakLine(soak: Soak, paper: Paper) {
  <li>
    <p class="figures">
      <span><b>{soak.bath.title}</b>" {soak_figures(soak)} "</span>
      <small>
        if soak.has_safe_span(paper) { "Safe " }
        {safe_span(soak, paper)}
      </small>
    </p>
    <Gauge soak={soak} paper={paper}/>
    for flaw in flaws_of(soak, paper) { <p class="cause">{flaw.fault.cause}</p> }
  </li>
}
