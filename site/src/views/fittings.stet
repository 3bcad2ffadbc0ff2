// The fixed parts of the darkroom. A station's parts are drawn round the top of a resting strip.
import /site/src/rules/baths { Bath, Strength, full_strength, least_strength }

pub view Backdrop() {
  <radialGradient id="safelight" cy="0.22" r="0.75">
    <stop stop-color="#a3271f"/>
    <stop offset="0.4" stop-color="#571618"/>
    <stop offset="1" stop-color="#1e0c0e"/>
  </radialGradient>
  <rect width="900" height="440" fill="url(#safelight)"/>
  for x in 150..900 by 150 {
    <path class="seam" d="M{x} 0V440"/>
    <path class="rivets" d="M{x - 8} 56V440M{x + 8} 56V440"/>
  }
  <path
    class="pipe"
    d="M900 150H770q-20 0-20 20v16q0 14-14 14H196q-14 0-14 14v22M332 200v36M482 200v36"
  />
  <path class="taps" d="M173 236h18M323 236h18M473 236h18"/>
  <g transform="translate(742 86)"><Cog radius={30}/></g>
  <g transform="translate(688 110) scale(-1 1)"><Cog radius={20}/></g>
  <Safelight/>
  <Bellows/>
  <rect class="steel" x="-4" y="24" width="908" height="9"/>
  <rect class="floor" y="430" width="900" height="10"/>
}

view Cog(radius: Int) {
  <g class="cog">
    <circle r={radius} stroke-width="11" stroke-dasharray="7.854"/>
    <circle r={radius - 5} stroke-width="7"/>
    <path d="M{5 - radius} 0H{radius - 5}M0 {5 - radius}V{radius - 5}" stroke-width="5"/>
  </g>
}

view Safelight() {
  <g transform="translate(450 96)">
    <circle class="halo" r="44"/>
    <circle class="halo" r="30"/>
    <path class="cage" d="M0-66v44"/>
    <path class="bulb" d="M-9-18Q-24 18 0 18Q24 18 9-18Z"/>
    <path class="cage" d="M-11-19h22M-15 2h30M0-18v36"/>
  </g>
}

// The back of the camera, which looks out through the left wall.
view Bellows() {
  <path class="pipe" d="M26 150V440"/>
  <path
    class="leather"
    d="M0 112l8-6l6 3l8-7l6 4l8-8v64l-8-8l-6 4l-8-7l-6 3l-8-6ZM14 109v42M28 106v48"
  />
  <rect class="wood" x="36" y="92" width="14" height="76" rx="3"/>
}

pub view CameraRack() {
  <path class="hollow" d="M-62 30H44L36 180H-42Z"/>
  <rect class="wood" x="-48" y="171" width="90" height="10" rx="2"/>
}

pub view Chute() {
  <rect class="plate" x="-42" y="-4" width="84" height="200" rx="12"/>
  <rect class="hollow" x="-28" y="-4" width="56" height="200"/>
  <path class="chevrons" d="M-12 50l12 12l12-12M-12 80l12 12l12-12M-12 110l12 12l12-12"/>
}

pub view TankBack() {
  <path class="hollow" d="M-56-4V168q0 12 12 12H44q12 0 12-12V-4"/>
}

// A liquid turns murky as it weakens.
pub view TankFront(bath: Bath, strength: Strength) {
  liquid = "M-55 4q14-5 27 0t28 0t27 0t28 0V168q0 11-11 11H-44q-11 0-11-11Z"
  murk = F64(full_strength - strength) / F64(full_strength - least_strength)

  <linearGradient id="liquid-{Int(bath)}" class="liquid-{bath.name}">
    <stop stop-opacity="0.8"/>
    <stop offset="0.35" stop-opacity="0.2"/>
    <stop offset="0.65" stop-opacity="0.2"/>
    <stop offset="1" stop-opacity="0.8"/>
  </linearGradient>
  <path d={liquid} fill="url(#liquid-{Int(bath)})" opacity={1.0 - 0.8 * murk}/>
  <path class="murk" d={liquid} opacity={murk}/>
  <path class="bubbles" d="M-33 172V72M31 160V72"/>
  <path class="bubbles small-bubbles" d="M-42 165V72M42 175V72"/>
  <path class="glass" d="M-61-6h5V168q0 12 12 12H44q12 0 12-12V-6h5"/>
  <path class="glint" d="M-48 20v70M-48 100v10M46 40h8M49 65h5M46 90h8M49 115h5M46 140h8"/>
}

pub view DryerBack() {
  <rect class="oven" x="-56" y="-4" width="112" height="184" rx="6"/>
}

// The coils grow dull as drips cool them.
pub view DryerFront(strength: Strength) {
  for x in [-47, 31] {
    <g transform="translate({x} 12)" opacity={F64(strength) / F64(full_strength)}>
      for turn in 0..10 { <path class="coil" d="M0 {15 * turn}l16 7.5l-16 7.5"/> }
      <path class="heat" d="M8-22q-7-9 0-18t0-18"/>
    </g>
  }
}
