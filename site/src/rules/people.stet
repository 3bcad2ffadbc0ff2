// The customers, and the faces that they pull.
import json { Json }
import random { Rng }

import ./papers { Paper }

pub type Hair = crop | bob | curls | beehive | long | quiff | bald | bunches
pub type Extra = nothing | glasses | cat_eyes | moustache | beard | freckles | earrings
pub type Hat = bare | bowler | beret | party
pub type Outfit = stripes | bow_tie | pearls | roll_neck

// A position in one of the palettes that a portrait is painted from.
pub const shade_count = 6
pub type Shade = Int where 0 <= it < shade_count

pub data Person {
  name: Text,
  hair: Hair = :crop,
  extra: Extra = :nothing,
  hat: Hat = :bare,
  outfit: Outfit = :stripes,
  skin: Shade = 0,
  hair_color: Shade = 0,
  cloth: Shade = 0,
  jaw: Shade = 0,
}

pub table Expression | title: Str {
  grin               | "a grin"
  wink               | "a wink"
  tongue             | "a raspberry"
  gasp               | "a gasp"
  kiss               | "a kiss"
  cross_eyed         | "crossed eyes"
  scowl              | "a scowl"
  laugh              | "a laugh"
  smirk              | "a smirk"
  puffed             | "puffed cheeks"
  smile              | "a polite smile"
}

// How far a head leans, in degrees.
pub type Tilt = Int where -12 <= it <= 12

pub data Face { expression: Expression = :smile, tilt: Tilt = 0 }

pub const faces_per_strip = 4

// One customer's visit, with the faces in the order that the flash catches them. Albums that were
// kept before there was a choice of paper don't name one, and are Glossy.
pub data Sitting { person: Person, faces: [Face; faces_per_strip], paper: Paper = :glossy }

Hair is Json
Extra is Json
Hat is Json
Outfit is Json
Person is Json
Expression is Json
Face is Json
Sitting is Json

const names: List<Text> = [
  "Mabel", "Otis", "Dolores", "Kofi", "Pearl", "Hiro", "Agnes", "Rufus", "Imelda", "Sunil", "Bea",
  "Lorenzo", "Winnie", "Amos", "Farida", "Cyril", "Odile", "Ziggy", "Nell", "Tariq", "Greta",
  "Moss", "Lupe", "Ivor",
]

// Makes up a queue of customers. Their names don't repeat until all have been used.
pub fn crowd(seed: Int, count: Size) -> List<Sitting> {
  var rng = random.new(seed), shuffled = copy names
  rng.shuffle(edit shuffled)
  List.filled_by(count, i => Sitting {
    person: any_person(edit rng, shuffled[i % shuffled.size]),
    faces: any_faces(edit rng),
  })
}

fn any_person(edit rng: Rng, name: Str) -> Person {
  hair = pick(edit rng, Hair.all)
  extra = pick(edit rng, Extra.all)
  has_whiskers = extra is :moustache | :beard
  can_wear_hat = hair is not :beehive | :curls | :quiff
  Person {
    name,
    hair,
    extra: if has_whiskers and hair is :bob | :beehive | :bunches { :earrings } else { extra },
    hat: if can_wear_hat and rng.chance(0.5) { pick(edit rng, Hat.all) } else { :bare },
    outfit: pick(edit rng, Outfit.all),
    skin: rng.below(shade_count),
    hair_color: rng.below(shade_count),
    cloth: rng.below(shade_count),
    jaw: rng.below(shade_count),
  }
}

// The four expressions all differ, so that their order can be seen on the strip.
fn any_faces(edit rng: Rng) -> [Face; faces_per_strip] {
  var faces = [Face {}; faces_per_strip]
  for i, expression in rng.sample(Expression.all, faces_per_strip) {
    faces[i] = Face { expression, tilt: rng.below(25) - 12 }
  }

  faces
}

fn pick<T: Copy>(edit rng: Rng, choices: [T]) -> T {
  rng.choice(choices) else panic("there's nothing to pick from")
}
