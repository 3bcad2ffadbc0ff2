// The picture of the booth's insides: six stations side by side, and the arm on its rail.
import ./fittings { Backdrop, CameraRack, Chute, DryerBack, DryerFront, TankBack, TankFront }
import /site/src/art/mark { Mark }
import /site/src/art/print { BlankPaper, Print, print_id }
import /site/src/game
import /site/src/rules/arm { full_depth, steps_between_stations }
import /site/src/rules/booth { Booth }
import /site/src/rules/strip { Station, Strip }

const station_width = 150.0

// The top of a strip is at one of these heights when it's carried, and the other when it rests.
const carried_y = 58.0
const resting_y = 250.0

pub view Darkroom() {
  <svg viewBox="0 0 900 440" role="img" aria-label="The arm, above the baths">
    <Backdrop/>
    for station in Station.all {
      <g
        data-station={station.name}
        transform="translate({middle_of(F64(Int(station)))} {resting_y})"
      >
        <StationBack station={station}/>
        <RestingStrips station={station} booth={game.shift.booth}/>
      </g>
    }
    <Carriage/>
    // The liquids are drawn over the strips, which are seen to sink into them, but under the marks.
    for station in Station.all {
      bath = station.bath else continue
      strength = game.shift.booth.strength(bath)
      <g transform="translate({middle_of(F64(Int(station)))} {resting_y})">
        if bath == :dryer {
          <DryerFront strength={strength}/>
        } else {
          <TankFront bath={bath} strength={strength}/>
        }
        for strip in game.shift.booth.resting_at(station) {
          <g class="tag" data-bath={bath.name}><Mark paper={strip.paper()}/></g>
        }
      </g>
    }
  </svg>
}

fn middle_of(column: F64) -> F64 { (column + 0.5) * station_width }

view StationBack(station: Station) {
  match station {
    :camera => <CameraRack/>
    :developer | :rinse | :fixer => <TankBack/>
    :dryer => <DryerBack/>
    :slot => <Chute/>
  }
}

view RestingStrips(station: Station, booth: Booth) {
  strips = booth.resting_at(station)

  if station == :slot {
    if strips.last() is some(strip) {
      <g key={strip.number} class="leaving"><HangingStrip strip={strip}/></g>
    }
  } else {
    // Only the camera has more than one, and they fan out behind the oldest.
    for i, strip in reverse strips {
      <g transform="rotate({-3 * min(i, 5)} 0 170)"><HangingStrip strip={strip}/></g>
    }
  }
}

// A strip as it would look if it were taken out now. It hangs from the middle of its top edge.
view HangingStrip(strip: Strip) {
  <g data-strip={strip.number} transform="scale(0.38) translate(-56 0)">
    if strip.station == :camera {
      <g class="unprocessed"><BlankPaper paper={strip.paper()}/></g>
      <text class="pencil" transform="translate(40 225) rotate(90)">
        {strip.sitting.person.name}
      </text>
    } else {
      <Print sitting={strip.sitting} look={strip.look()} id={print_id(:darkroom, strip.number)}/>
    }
  </g>
}

view Carriage() {
  live next = game.shift.next_arm()
  live x = middle_of(part_way(game.shift.arm.place, @next.place) / F64(steps_between_stations))
  live reach =
    (resting_y - carried_y) * part_way(game.shift.arm.depth, @next.depth) / F64(full_depth)

  <g class="arm" transform="translate({@x} 0)">
    <path class="rod" d="M0 30v{@reach + 20.0}"/>
    <path class="sleeve" d="M0 30v{@reach / 2.0 + 10.0}"/>
    <g class="clip" transform="translate(0 {carried_y + @reach})">
      if game.shift.booth.carried() is some(strip) {
        <HangingStrip strip={strip}/>
        <g class="tag"><Mark paper={strip.paper()}/></g>
        <g class="drops">
          <Drops
            count={game.shift.booth.drops()}
            strip={strip}
            are_falling={game.shift.arm.is_resting()}
          />
        </g>
      }
      <path class="brass" d="M-7-12H7L17-2V5H-17V-2Z"/>
    </g>
    <rect class="brass" x="-32" y="16" width="64" height="24" rx="6"/>
    for offset in [-19, 19] {
      <g class="wheel" transform="translate({offset} 20) rotate({@x * 4.0})">
        <circle r="11"/>
        <path d="M-8 0H8M0-8V8"/>
      </g>
    }
  </g>
}

fn part_way(now: Int, next: Int) -> F64 { F64(now) + F64(next - now) * game.tick_fraction }

view Drops(count: Size, strip: Strip, are_falling: Bool) {
  for i in 0..count {
    <g transform="translate({9 * i - 9 * (strip.paper().drops - 1) / 2} 171)">
      <path
        class="drop drop-{strip.station.name}"
        class.falling={are_falling and i == count - 1}
        d="M0-2Q9 12 0 12Q-9 12 0-2Z"
      />
    </g>
  }
}
