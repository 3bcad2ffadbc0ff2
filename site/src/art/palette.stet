// The colors that portraits are painted in.
import /site/src/rules/papers { Paper }
import /site/src/rules/people { Person, shade_count }

pub const ink: Literal = "#2a1a17"
pub const ivory: Literal = "#fbf5e6"

pub table card_color(paper: Paper) -> Literal {
  :glossy  => ivory
  :express => "#fafafa"
  :sepia   => "#fcedc8"
}

const skins: [Literal; shade_count] = [
  "#f9d9bf", "#f0bf98", "#dea476", "#c4875a", "#a06a45", "#7f5136",
]

const hairs: [Literal; shade_count] = [
  "#241c1d", "#4b2f22", "#8a4b26", "#c8561f", "#e6b94f", "#cfcdd0",
]

const cloths: [Literal; shade_count] = [
  "#c8372d", "#23507c", "#2f7a57", "#e0a020", "#6d3f86", "#33333b",
]

// Each backdrop sets off the cloth that has the same position.
const backdrops: [Literal; shade_count] = [
  "#7cc4c0", "#f2c063", "#f0a9a0", "#7fa9d6", "#a9cf9a", "#e88f6a",
]

pub fn skin_of(person: Person) -> Literal { skins[person.skin] }

pub fn hair_of(person: Person) -> Literal { hairs[person.hair_color] }

pub fn cloth_of(person: Person) -> Literal { cloths[person.cloth] }

pub fn backdrop_of(person: Person) -> Literal { backdrops[person.cloth] }
