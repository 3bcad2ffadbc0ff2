// The controls. Each station is one tall button, which covers its part of the darkroom too.
import ./darkroom { Darkroom }
import ./gauge { Gauge }
import /site/src/game
import /site/src/rules/baths { Bath, Soak, full_strength, seconds }
import /site/src/rules/strip { Station, Strip }
import /site/src/words { job_at, progress_word, safe_span }

pub view Stations() {
  <div class="stations">
    <div class="scene"><Darkroom/></div>
    for station in Station.all {
      <div class="station" id="station-{station.name}">
        <StationButton station={station}/>
        if station.bath is some(bath) { <StrengthRow bath={bath}/> }
        if station == :slot {
          <p class="foot refills">"{game.shift.refills.with_noun("refill", "refills")} left"</p>
        }
      </div>
    }
  </div>
}

view StationButton(station: Station) {
  live job = if game.shift.arm.is_full() { none } else { job_at(game.plan, station) }
  live strip = game.shift.booth.resting_at(station).first()

  <button
    class="plain lever {@strip?.progress()?.name else "idle"}"
    aria-label={station.title}
    aria-describedby="readout-{station.name}"
    on.click={game.order(station)}
  >
    <span class="above">
      for i, order in game.shift.arm.orders key i {
        if order == station { <span class="order">{i + 1}</span> }
      }
    </span>
    <span class="name"><kbd>{Int(station) + 1}</kbd>{station.title}</span>
    <span class="readout" id="readout-{station.name}">
      if station.bath is some(bath) {
        <Timer bath={bath} strip={@strip}/>
      } else {
        count = game.shift.booth.resting_at(station).size
        <span class="count">
          <b>{count}</b>{if station == :camera { " waiting" } else { " done" }}
        </span>
      }
      if game.shift.arm.is_repeat(station) {
        <span class="job">"Working…"</span>
      } else {
        <span
          class="job"
          class.possible={@job is not none}
          class.advised={game.advice.station() == station}
        >
          {@job else ""}
        </span>
      }
    </span>
  </button>
}

view Timer(bath: Bath, strip: Strip?) {
  soak = strip?.current_soak()
  paper = strip?.paper() else :glossy
  shown = soak else Soak { bath, strength: game.shift.booth.strength(bath) }

  <Gauge soak={shown} paper={paper} has_needle={soak is not none}/>
  <span class="time">
    if soak is none {
      {safe_span(shown, paper)}
    } else {
      <span>"{seconds(shown.ticks)} s "</span><b>{progress_word(shown.progress(paper))}</b>
    }
  </span>
}

view StrengthRow(bath: Bath) {
  strength = game.shift.booth.strength(bath)
  verb = if bath == :dryer { "Refuel" } else { "Refill" }

  <p class="foot">
    <span class="strength" class.weak={strength < 90}>
      "{strength}%"
      if strength == full_strength {
        <span class="wide-only">
          {if bath == :dryer { " heat" } else { " strength" }}
        </span>
      }
    </span>
    if strength < full_strength {
      <button
        class="small"
        aria-label="{verb} the {bath.name}"
        disabled={not game.shift.can_renew(bath)}
        on.click={game.renew(bath)}
      >
        {verb}
      </button>
    }
  </p>
}
