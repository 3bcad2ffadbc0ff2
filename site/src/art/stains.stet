// The marks that each flaw leaves on top of a print.
import random

import ./palette { card_color }
import ./print { print_height, print_width }
import /site/src/rules/look { Flaw, worst_severity }
import /site/src/rules/papers { Paper }

// How strongly a flaw is drawn, from 0 to 1. Even the slightest gets a quarter, to be seen.
pub fn intensity(severity: Int) -> F64 {
  if severity == 0 { 0.0 } else { F64(worst_severity + 3 * severity) / F64(4 * worst_severity) }
}

// `seed` places the streaks and the thumbprint, and `id` is the print's.
pub view Stain(flaw: Flaw, paper: Paper, seed: Int, id: Int) {
  <g data-fault={flaw.fault.name} opacity={intensity(flaw.severity)}>
    match flaw.fault {
      :pale => <Wash color={card_color(paper)} opacity={1.0}/>
      :muddy => <Wash color="#2e1d09" opacity={0.88}/>
      :bleached => <Wash color="#f6efb4" opacity={0.6}/>
      :warped => <Wash color="#bfe3ee" opacity={0.2}/>
      :streaked => <Streaks seed={seed}/>
      :fogged => <Fog id={id}/>
      :smudged => <Thumbprint seed={seed}/>
      :scorched => <Scorch id={id}/>
    }
  </g>
}

view Wash(color: Literal, opacity: F64) {
  <rect width={print_width} height={print_height} rx="2" fill={color} opacity={opacity}/>
}

data Run { x: Int, width: Int, length: Int }

fn runs(seed: Int) -> List<Run> {
  var rng = random.new(seed)
  List.filled_by(9, i => Run {
    x: 6 + 11 * i + rng.below(8),
    width: 2 + rng.below(6),
    length: 130 + rng.below(305),
  })
}

// Each streak widens down the paper, and ends in a bead.
view Streaks(seed: Int) {
  for i, streak in runs(seed) key i {
    <path
      d="M{streak.x} 0v{streak.length}a1 1.6 0 0 0 {streak.width} 0L{streak.x + 2} 0Z"
      fill={if i % 3 == 1 { "#fff3cf" } else { "#4a2408" }}
    />
  }
}

view Fog(id: Int) {
  <linearGradient id="fog-{id}" x2="0.6" y2="0.4" spreadMethod="reflect">
    <stop stop-color="#5b1fa0"/>
    <stop offset="1" stop-color="#e07ad8" stop-opacity="0.55"/>
  </linearGradient>
  <rect width={print_width} height={print_height} rx="2" fill="url(#fog-{id})"/>
}

view Thumbprint(seed: Int) {
  <g
    transform="translate(58 {60 + 106 * seed.floor_mod(4)}) rotate(24)"
    fill="none"
    stroke="#241710"
    stroke-width="2"
  >
    for ring in 1..=9 {
      <ellipse rx={4 * ring - 2} ry={5 * ring} stroke-dasharray="{14 + 5 * ring} 3 {23 - ring} 2"/>
    }
  </g>
}

view Scorch(id: Int) {
  <radialGradient id="scorch-{id}" cy="0.42" r="0.68">
    <stop offset="0.2" stop-color="#e8a23c" stop-opacity="0.25"/>
    <stop offset="0.65" stop-color="#9a4510" stop-opacity="0.85"/>
    <stop offset="0.9" stop-color="#471500"/>
  </radialGradient>
  <rect width={print_width} height={print_height} rx="2" fill="url(#scorch-{id})"/>
}
