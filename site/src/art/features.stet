// The parts of a face that move: eyes, brows, cheeks and mouth. A portrait is 100 units square.
import ./palette { ink }
import /site/src/rules/people { Expression }

type Eye = open | wide | inward | outward | narrow | happy | closed | squeezed

// `lift` raises a brow, and `slant` turns its inner end down, in degrees.
data Side { eye: Eye, lift: Int = 0, slant: Int = 0 }

table left_side(expression: Expression) -> Side {
  :grin or :smile => Side { eye: :open, lift: 1 }
  :wink           => Side { eye: :open, lift: 3, slant: -6 }
  :tongue         => Side { eye: :squeezed, slant: 14 }
  :gasp           => Side { eye: :wide, lift: 4, slant: -14 }
  :kiss           => Side { eye: :closed, lift: 2, slant: -10 }
  :cross_eyed     => Side { eye: :inward, lift: 2, slant: -18 }
  :scowl          => Side { eye: :narrow, lift: -3, slant: 24 }
  :laugh          => Side { eye: :happy, lift: 2, slant: -8 }
  :smirk          => Side { eye: :inward, lift: -1, slant: 8 }
  :puffed         => Side { eye: :wide, lift: 2, slant: 6 }
}

table right_side(expression: Expression) -> Side {
  :wink  => Side { eye: :happy, lift: -1, slant: 12 }
  :smirk => Side { eye: :outward, lift: 4, slant: 4 }
  else   => left_side(expression)
}

pub view Features(expression: Expression, skin: Literal) {
  <g data-expression={expression.name} fill="none" stroke={ink} stroke-width="1.3">
    <HalfFace side={left_side(expression)} is_puffed={expression == :puffed} skin={skin}/>
    <g transform="translate(100 0) scale(-1 1)">
      <HalfFace side={right_side(expression)} is_puffed={expression == :puffed} skin={skin}/>
    </g>
    <path d="M50 49q-4.5 7 0 7.5q1.5 0 2.5-.7" stroke-width="1" opacity="0.7"/>
    <Mouth expression={expression}/>
  </g>
}

// This is the left half, which is mirrored to make the right.
view HalfFace(side: Side, is_puffed: Bool, skin: Literal) {
  if is_puffed {
    <path d="M35 52C19 52 21 73 38 72" fill={skin} stroke-width="1"/>
  }
  <ellipse
    cx="35"
    cy={if is_puffed { 61 } else { 57 }}
    rx="4.5"
    ry="3.2"
    fill="#e8503f"
    stroke="none"
    opacity="0.3"
  />
  <path
    d="M-5 1Q0-2 5 .5"
    transform="translate(41 {40 - side.lift}) rotate({side.slant})"
    stroke-width="1.9"
  />
  <g transform="translate(41 46.5)">
    match side.eye {
      :open => <Eyeball height={3.7} gaze={0.3} pupil={2.3}/>
      :wide => <Eyeball height={5.2} gaze={0.0} pupil={1.5}/>
      :inward => <Eyeball height={4.0} gaze={2.3} pupil={2.0}/>
      :outward => <Eyeball height={4.0} gaze={-2.3} pupil={2.0}/>
      :narrow => <Eyeball height={2.2} gaze={0.5} pupil={1.8}/>
      :happy => <path d="M-4.5 1.5Q0-4 4.5 1.5" stroke-width="1.7"/>
      :closed => <path d="M-4.5 0Q0 4 4.5 0M-3 1.5l-1.2 2M0 2.2v2.2"/>
      :squeezed => <path d="M-4-3L4 .5L-4 2.5" stroke-width="1.7"/>
    }
  </g>
}

view Eyeball(height: F64, gaze: F64, pupil: F64) {
  <ellipse rx="4.5" ry={height} fill="#fff" stroke-width="0.9"/>
  <circle cx={gaze} r={pupil} fill={ink} stroke="none"/>
  <circle cx={gaze} cy={-pupil / 2.0} r={pupil / 5.0} fill="#fff" stroke="none"/>
}

const throat: Literal = "#6b1c20"
const tongue_pink: Literal = "#ee6f7c"

view Mouth(expression: Expression) {
  match expression {
    :smile => <path d="M43 63Q50 69 57 63"/>
    :cross_eyed => <path d="M40 66q2.5-5 5-1t5 0t5 0t5-2"/>
    :smirk => <path d="M44 66Q53 67 59 61M57.5 60l2.5 2"/>
    :wink => <path d="M42 63Q51 64 60 60Q56 70 49 69Q44 68 42 63Z" fill="#fff"/>
    :puffed => <path d="M47 65h6M45.5 61.5q2.5 3.5 0 7M54.5 61.5q-2.5 3.5 0 7"/>
    :gasp => <ellipse cx="50" cy="66.5" rx="4.5" ry="6" fill={throat}/>
    :kiss => <path
      d="M45 65Q47 59.5 50 62Q53 59.5 55 65Q50 73 45 65ZM47.5 65h5"
      fill="#d42f45"
      stroke-width="0.9"
    />
    :grin => {
      <path d="M38 60Q50 63 62 60Q60 71 50 71Q40 71 38 60Z" fill="#fff"/>
      <path d="M40 64.5Q50 68 60 64.5M45 61.5v8M50 62v9M55 61.5v8" stroke-width="0.5"/>
    }
    :scowl => {
      <path d="M41 69Q41 61 50 61.5Q59 61 59 69Q50 67 41 69Z" fill="#fff"/>
      <path d="M42 65.5Q50 64 58 65.5M46 62v6M50 62v6M54 62v6" stroke-width="0.5"/>
    }
    :laugh => {
      <path d="M39 59.5H61Q60 74 50 74Q40 74 39 59.5Z" fill={throat}/>
      <path d="M40.5 60.2H59.5L58.5 63H41.5Z" fill="#fff" stroke="none"/>
      <ellipse cx="50" cy="70.5" rx="5.2" ry="2.8" fill={tongue_pink} stroke="none"/>
    }
    :tongue => {
      <path d="M41 62Q50 60 59 62Q50 70 41 62Z" fill={throat}/>
      <path
        d="M44.5 64Q50 62.5 55.5 64Q58 78 50 78Q42 78 44.5 64ZM50 65v7"
        fill={tongue_pink}
        stroke-width="0.9"
      />
    }
  }
}
