// The controls. Each station is one tall button, which covers its part of the darkroom too.
import ./darkroom { Darkroom }
import ./gauge { BlankGauge, Gauge }
import /site/src/game
import /site/src/rules/baths { Bath, full_strength, seconds }
import /site/src/rules/papers { Paper }
import /site/src/rules/readouts { Reading, next_from_camera, reading_at }
import /site/src/rules/strip { Station }
import /site/src/words { job_at, safe_span, timer_word }

pub view Stations() {
  <div class="stations">
    <div class="scene"><Darkroom/></div>
    for station in Station.all {
      <div class="station" id="station-{station.name}">
        <StationButton station={station}/>
        if station.bath is some(bath) { <StrengthRow bath={bath}/> }
        if station == :camera and next_from_camera(game.shift) is some(paper) {
          <p class="foot" id="paper-camera"><Next paper={paper}/></p>
        }
        if station == :slot {
          <p class="foot refills">"{game.shift.refills.with_noun("refill", "refills")} left"</p>
        }
      </div>
    }
  </div>
}

view StationButton(station: Station) {
  live job = if game.shift.arm.is_full() { none } else { job_at(game.plan, station) }
  live reading = if station.bath is some(bath) { reading_at(game.shift, bath) } else { none }

  <button
    class="plain lever {@reading?.progress()?.name else "idle"}"
    class.lifted={game.shift.booth.carried()?.station == station}
    aria-label={station.title}
    aria-describedby="paper-{station.name} readout-{station.name}"
    on.click={game.order(station)}
  >
    <span class="above">
      for i, order in game.shift.arm.orders key i {
        if order == station { <span class="order">{i + 1}</span> }
      }
      if @reading is some(reading) { <Placard reading={reading}/> }
    </span>
    <span class="name"><kbd>{Int(station) + 1}</kbd>{station.title}</span>
    <span class="readout" id="readout-{station.name}">
      if @reading is some(reading) {
        <Timer reading={reading}/>
      } else if station.bath is not none {
        <BlankGauge/>
      } else {
        count = game.shift.booth.resting_at(station).size
        <span class="count">
          <b>{count}</b>{if station == :camera { " waiting" } else { " done" }}
        </span>
      }
      if game.shift.arm.is_repeat(station) {
        <span class="job">"Working…"</span>
      } else {
        <span
          class="job"
          class.possible={@job is not none}
          class.advised={game.advice.station() == station}
        >
          {@job else ""}
        </span>
      }
    </span>
  </button>
}

view Placard(reading: Reading) {
  <span class="placard" id="paper-{reading.soak.bath.name}">
    if reading.is_in_use {
      <span class="sr-only">{reading.paper.title}</span>
    } else {
      <Next paper={reading.paper}/>
    }
  </span>
}

view Next(paper: Paper) {
  <span class="next">"Next "<b>{paper.title}</b></span>
}

view Timer(reading: Reading) {
  <Gauge soak={reading.soak} paper={reading.paper} has_needle={reading.is_in_use}/>
  <span class="time">
    if reading.is_in_use {
      <span>"{seconds(reading.soak.ticks)} s "</span>
      <b>{timer_word(reading.soak, reading.paper)}</b>
    } else {
      {safe_span(reading.soak, reading.paper)}
    }
  </span>
}

view StrengthRow(bath: Bath) {
  strength = game.shift.booth.strength(bath)
  verb = if bath == :dryer { "Refuel" } else { "Refill" }

  <p class="foot">
    <span class="strength" class.weak={strength < 90}>
      "{strength}%"
      if strength == full_strength {
        <span class="wide-only">
          {if bath == :dryer { " heat" } else { " strength" }}
        </span>
      }
    </span>
    if strength < full_strength {
      <button
        class="small"
        aria-label="{verb} the {bath.name}"
        disabled={not game.shift.can_refill(bath)}
        on.click={game.refill(bath)}
      >
        {verb}
      </button>
    }
  </p>
}
