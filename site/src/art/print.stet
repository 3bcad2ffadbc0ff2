// A strip of four portraits, with its flaws. It uses no style sheet, so that it looks the same
// when it's saved as a file.
import ./palette { card_color, ink }
import ./portrait { Portrait }
import ./stains { Stain, intensity }
import /site/src/rules/look { Look }
import /site/src/rules/papers { Paper }
import /site/src/rules/people { Sitting }

pub const print_width = 112
pub const print_height = 450

// A strip can be on show in several places at once, and each copy's filter needs its own id.
pub type Place = sample | darkroom | album | close_up

pub fn print_id(place: Place, number: Int) -> Int { number * Place.all.size + Int(place) }

// If two prints shared an id, one of them would be drawn through the other's filter.
pub proof fn ids_are_distinct(place: Place, number: Size, other_place: Place, other_number: Size) {
  claim if print_id(place, number) == print_id(other_place, other_number) {
    place == other_place and number == other_number
  }
}

// A print as a picture on its own, and not as part of a larger drawing.
pub view PrintPicture(sitting: Sitting, look: Look, id: Int) {
  faces = sitting.faces.map(face => face.expression.title).join(", ")

  <svg
    class="print"
    viewBox="0 0 {print_width} {print_height}"
    role="img"
    aria-label="{look.verdict()} strip of {sitting.person.name}: {faces}"
  >
    <Print sitting={sitting} look={look} id={id}/>
  </svg>
}

pub view Print(sitting: Sitting, look: Look, id: Int) {
  is_filtered = look.flaws.any(flaw => flaw.fault is :muddy | :bleached | :warped | :smudged)

  <Card paper={sitting.paper} id={id}>
    if is_filtered { <Emulsion look={look} id={id}/> }
    <g filter={if is_filtered { "url(#emulsion-{id})" } else { "none" }}>
      <Toned paper={sitting.paper} id={id}><Frames sitting={sitting}/></Toned>
    </g>
    for flaw in look.flaws {
      <Stain flaw={flaw} paper={sitting.paper} seed={sitting.faces.sum(face => face.tilt)} id={id}/>
    }
  </Card>
}

const scalloped_edge: Text = "M3 3"
  + "q6.625-6 13.25 0".repeat(8)
  + "q6 6.9375 0 13.875".repeat(32)
  + "q-6.625 6-13.25 0".repeat(8)
  + "q-6-6.9375 0-13.875".repeat(32)

pub view BlankPaper(paper: Paper) {
  if paper == :sepia {
    <path d={scalloped_edge} fill={card_color(paper)}/>
  } else {
    <rect width={print_width} height={print_height} rx="2" fill={card_color(paper)}/>
  }
}

// The paper and what's on it, which is trimmed so that no stain fills in the scallops.
view Card(paper: Paper, id: Int, children: view()) {
  <BlankPaper paper={paper}/>
  if paper == :sepia {
    <clipPath id="edge-{id}"><path d={scalloped_edge}/></clipPath>
    <g clip-path="url(#edge-{id})">children()</g>
  } else {
    children()
  }
}

// How much red, green and blue a paper prints for five even steps from black to white. These
// have more contrast than the camera saw, so that a perfect print doesn't look faded or muddy.
data Tones { red: Literal, green: Literal, blue: Literal }

const grays: Literal = "0 0.12 0.4 0.76 1"

table tones_of(paper: Paper) -> Tones? {
  :glossy  => none
  :express => Tones { red: grays, green: grays, blue: grays }
  :sepia   => Tones { red: "0.08 0.22 0.52 0.87 1", green: "0.03 0.11 0.35 0.74 0.99", blue: "0 0.05 0.22 0.57 0.92" }
}

view Toned(paper: Paper, id: Int, children: view()) {
  if tones_of(paper) is some(tones) {
    <filter id="tones-{id}" color-interpolation-filters="sRGB">
      // Red counts most, which keeps a face lighter than a blue backdrop.
      <feColorMatrix values=".5 .4 .1 0 0  .5 .4 .1 0 0  .5 .4 .1 0 0  0 0 0 1 0"/>
      <feComponentTransfer>
        <feFuncR type="table" tableValues={tones.red}/>
        <feFuncG type="table" tableValues={tones.green}/>
        <feFuncB type="table" tableValues={tones.blue}/>
      </feComponentTransfer>
    </filter>
    <g filter="url(#tones-{id})">children()</g>
  } else {
    children()
  }
}

view Frames(sitting: Sitting) {
  for i, face in sitting.faces key i {
    <g class="frame" transform="translate(6 {6 + 106 * i})">
      <Portrait person={sitting.person} face={face}/>
    </g>
  }
  <text
    x="56"
    y="441"
    text-anchor="middle"
    font-family="Georgia, serif"
    font-size="12"
    font-style="italic"
    fill={ink}
  >
    {sitting.person.name}
  </text>
}

// The flaws that change the picture itself, by draining its color, bending it or smearing it.
view Emulsion(look: Look, id: Int) {
  muddy = intensity(look.severity(:muddy))
  bleached = intensity(look.severity(:bleached))
  smudged = intensity(look.severity(:smudged))

  <filter
    id="emulsion-{id}"
    filterUnits="userSpaceOnUse"
    x="1"
    y="1"
    width={print_width - 2}
    height={print_height - 2}
    color-interpolation-filters="sRGB"
  >
    <feTurbulence type="fractalNoise" baseFrequency="0.02 0.035" result="swell"/>
    <feDisplacementMap
      in="SourceGraphic"
      in2="swell"
      scale={30.0 * intensity(look.severity(:warped))}
      xChannelSelector="R"
      yChannelSelector="G"
    />
    <feColorMatrix type="saturate" values="{(1.0 - 0.7 * muddy) * (1.0 - bleached)}"/>
    <feGaussianBlur stdDeviation="{0.3 + 0.5 * muddy + 1.5 * smudged} {0.3 + 0.5 * muddy}"/>
  </filter>
}
