// One exposure of one customer, as the camera saw it. It fills a square of 100 units.
import ./features { Features }
import ./palette { backdrop_of, ink, skin_of }
import ./wardrobe { BackHair, Beard, Clothes, Extras, FrontHair, Headwear }
import /site/src/rules/people { Face, Person }

// A portrait as a picture on its own.
pub view Snapshot(person: Person, face: Face) {
  <svg
    class="print"
    viewBox="0 0 100 100"
    role="img"
    aria-label="{person.name} with {face.expression.title}"
  >
    <Portrait person={person} face={face}/>
  </svg>
}

pub view Portrait(person: Person, face: Face) {
  lean = "rotate({face.tilt} 50 74)"

  // An inner <svg> crops whatever leans out of the frame.
  <svg width="100" height="100" viewBox="4 0 92 100" preserveAspectRatio="none">
    <rect width="100" height="100" fill={backdrop_of(person)}/>
    <path
      d="M10 0v100M30 0v100M50 0v100M70 0v100M90 0v100"
      stroke="#000"
      stroke-width="7"
      opacity="0.07"
    />
    <circle cx="50" cy="48" r="41" fill="#fff" opacity="0.2"/>
    <g stroke={ink} stroke-linecap="round" stroke-linejoin="round">
      <g transform={lean}><BackHair person={person}/></g>
      <path d="M42 68L40 90H60L58 68Z" fill={skin_of(person)}/>
      <path d="M42 70L41 78Q50 84 59 78L58 70Z" stroke="none" opacity="0.18"/>
      <Clothes person={person}/>
      <g transform={lean}><Head person={person} face={face}/></g>
    </g>
  </svg>
}

view Head(person: Person, face: Face) {
  cheek = 58 + 2 * person.jaw
  chin = 9 + 2 * person.jaw

  for x in [27, 73] {
    <ellipse cx={x} cy="50" rx="4" ry="5" fill={skin_of(person)}/>
  }
  <path
    d="M28 44C28 26 38 20 50 20C62 20 72 26 72 44C72 {cheek} {50 + chin} 77 50 77C{50 - chin} 77 28 {cheek} 28 44Z"
    fill={skin_of(person)}
  />
  if person.extra == :beard { <Beard person={person}/> }
  <FrontHair person={person}/>
  <Features expression={face.expression} skin={skin_of(person)}/>
  <Extras person={person}/>
  <Headwear person={person}/>
}
