// A strip of four portraits, with its flaws. It uses no style sheet, so that it looks the same
// when it's saved as a file.
import ./palette { ink, paper }
import ./portrait { Portrait }
import ./stains { Stain, intensity }
import /site/src/rules/look { Look }
import /site/src/rules/people { Sitting }

pub const print_width = 112
pub const print_height = 450

// A strip can be on show in several places at once, and each copy's filter needs its own id.
pub type Place = sample | darkroom | album | close_up

pub fn print_id(place: Place, number: Int) -> Int { number * Place.all.size + Int(place) }

// If two prints shared an id, one of them would be drawn through the other's filter.
pub proof fn ids_are_distinct(place: Place, number: Size, other_place: Place, other_number: Size) {
  claim if print_id(place, number) == print_id(other_place, other_number) {
    place == other_place and number == other_number
  }
}

// A print as a picture on its own, and not as part of a larger drawing.
pub view PrintPicture(sitting: Sitting, look: Look, id: Int) {
  faces = sitting.faces.map(face => face.expression.title).join(", ")

  <svg
    class="print"
    viewBox="0 0 {print_width} {print_height}"
    role="img"
    aria-label="{look.verdict()} strip of {sitting.person.name}: {faces}"
  >
    <Print sitting={sitting} look={look} id={id}/>
  </svg>
}

pub view Print(sitting: Sitting, look: Look, id: Int) {
  is_filtered = look.flaws.any(flaw => flaw.fault is :muddy | :bleached | :warped | :smudged)

  <BlankPaper/>
  if is_filtered { <Emulsion look={look} id={id}/> }
  <g filter={if is_filtered { "url(#emulsion-{id})" } else { "none" }}>
    <Frames sitting={sitting}/>
  </g>
  for flaw in look.flaws {
    <Stain flaw={flaw} seed={sitting.faces.sum(face => face.tilt)} id={id}/>
  }
}

pub view BlankPaper() {
  <rect width={print_width} height={print_height} rx="2" fill={paper}/>
}

view Frames(sitting: Sitting) {
  for i, face in sitting.faces key i {
    <g class="frame" transform="translate(6 {6 + 106 * i})">
      <Portrait person={sitting.person} face={face}/>
    </g>
  }
  <text
    x="56"
    y="441"
    text-anchor="middle"
    font-family="Georgia, serif"
    font-size="12"
    font-style="italic"
    fill={ink}
  >
    {sitting.person.name}
  </text>
}

// The flaws that change the picture itself, by draining its color, bending it or smearing it.
view Emulsion(look: Look, id: Int) {
  muddy = intensity(look.severity(:muddy))
  bleached = intensity(look.severity(:bleached))
  smudged = intensity(look.severity(:smudged))

  <filter
    id="emulsion-{id}"
    filterUnits="userSpaceOnUse"
    x="1"
    y="1"
    width={print_width - 2}
    height={print_height - 2}
    color-interpolation-filters="sRGB"
  >
    <feTurbulence type="fractalNoise" baseFrequency="0.02 0.035" result="swell"/>
    <feDisplacementMap
      in="SourceGraphic"
      in2="swell"
      scale={30.0 * intensity(look.severity(:warped))}
      xChannelSelector="R"
      yChannelSelector="G"
    />
    <feColorMatrix type="saturate" values="{(1.0 - 0.7 * muddy) * (1.0 - bleached)}"/>
    <feGaussianBlur stdDeviation="{0.3 + 0.5 * muddy + 1.5 * smudged} {0.3 + 0.5 * muddy}"/>
  </filter>
}
