// What a customer looks like from one flash to the next: hair, hat, clothes and extras.
import ./palette { cloth_of, hair_of, ink, ivory }
import /site/src/rules/people { Hair, Person }

const gold: Literal = "#f4c542"

table back_outline(hair: Hair) -> Str {
  :bob            => "M22 66Q16 14 50 14Q84 14 78 66Q72 74 62 70H38Q28 74 22 66Z"
  :long           => "M20 92Q26 70 23 46Q22 14 50 14Q78 14 77 46Q74 70 80 92Q50 98 20 92Z"
  :curls          => "M28 58a9 9 0 0 1-7-15a9 9 0 0 1 3-16a10 10 0 0 1 12-12a10 10 0 0 1 14-5a10 10 0 0 1 14 5a10 10 0 0 1 12 12a9 9 0 0 1 3 16a9 9 0 0 1-7 15Z"
  :beehive        => "M27 44Q22 26 32 18Q33 2 50 2Q67 2 68 18Q78 26 73 44Z"
  :bunches        => "M31 30Q12 20 10 42Q10 54 15 60Q17 50 23 46L31 38ZM69 30Q88 20 90 42Q90 54 85 60Q83 50 77 46L69 38Z"
  :bald           => "M30 32Q19 34 23 48H77Q81 34 70 32Z"
  :crop or :quiff => "M27 46Q23 17 50 17Q77 17 73 46Z"
}

table front_outline(hair: Hair) -> Str {
  :bob              => "M27 50Q23 17 50 17Q77 17 73 50L69 33Q50 30 31 33Z"
  :long or :bunches => "M27 48Q23 17 50 17Q77 17 73 48Q69 32 50 26Q31 32 27 48Z"
  :curls            => "M27 42Q24 17 50 17Q76 17 73 42a6 6 0 0 1-5-10a6 6 0 0 1-11-3a8 8 0 0 1-14 0a6 6 0 0 1-11 3a6 6 0 0 1-5 10Z"
  :beehive          => "M27 46Q25 18 50 18Q75 18 73 46Q70 33 61 26Q48 34 33 33Z"
  :crop             => "M27 46Q23 17 50 17Q77 17 73 46L69 31L62 32L60 28L52 31L49 28L41 31L38 28L31 32Z"
  :quiff            => "M27 46Q23 26 30 20Q34 4 58 7Q72 9 78 5Q79 17 72 23Q76 32 73 46L68 29Q50 33 33 28Z"
  :bald             => ""
}

pub view BackHair(person: Person) {
  <path d={back_outline(person.hair)} fill={hair_of(person)}/>
}

pub view FrontHair(person: Person) {
  <path d={front_outline(person.hair)} fill={hair_of(person)} stroke="none"/>
  <path d="M37 25Q42 21 48 21.5" fill="none" stroke="#fff" stroke-width="1.8" opacity="0.3"/>
}

pub view Headwear(person: Person) {
  match person.hat {
    :bare => {}
    :beret => <path
      d="M28 30Q14 22 34 13Q44 9 52 10l1-4l2 4Q80 13 73 28Q50 22 28 30Z"
      fill={cloth_of(person)}
    />
    :bowler => {
      <path d="M30 26Q29 5 50 5Q71 5 70 26Q82 23 79 29Q50 34 21 29Q18 23 30 26Z" fill="#35303a"/>
      <path d="M30 22Q50 25 70 22V26Q50 29 30 26Z" fill={cloth_of(person)}/>
    }
    :party => {
      <path d="M42 21L60 3L65 25Q53 27 42 21Z" fill={gold}/>
      <path d="M49 15L63 20M55 9L61 12" stroke={cloth_of(person)} stroke-width="2.5"/>
      <circle cx="60" cy="3.5" r="2.8" fill={cloth_of(person)}/>
    }
  }
}

pub view Clothes(person: Person) {
  <path d="M10 104Q12 84 40 81Q50 92 60 81Q88 84 90 104Z" fill={cloth_of(person)}/>
  match person.outfit {
    :stripes => <path
      d="M21 89Q50 94 79 89M14 96Q50 101 86 96"
      fill="none"
      stroke={ivory}
      stroke-width="2.8"
    />
    :roll_neck => <path d="M39 76Q50 81 61 76L62 86Q50 92 38 86Z" fill={cloth_of(person)}/>
    :pearls => <path
      d="M37 83Q50 104 63 83"
      fill="none"
      stroke={ivory}
      stroke-width="3.8"
      stroke-dasharray="0 4.2"
    />
    :bow_tie => {
      <path d="M40 80L50 86L60 80L56 104H44Z" fill={ivory}/>
      <path d="M41 83L59 92V83L41 92Z" fill={gold}/>
    }
  }
}

// A beard goes under the mouth, so it's drawn apart from the other extras.
pub view Beard(person: Person) {
  <path
    d="M28 50Q26 84 50 85Q74 84 72 50Q68 60 62 58Q66 75 50 75Q34 75 38 58Q32 60 28 50Z"
    fill={hair_of(person)}
  />
}

pub view Extras(person: Person) {
  match person.extra {
    :nothing | :beard => {}
    :moustache => <path
      d="M50 58Q44 54.5 40 58Q37 60 35 57Q37 64 50 60Q63 64 65 57Q63 60 60 58Q56 54.5 50 58Z"
      fill={hair_of(person)}
      stroke-width="0.6"
    />
    :freckles => <path
      d="M35 54h0M39 55h0M37 57.5h0M42 53.5h0M65 54h0M61 55h0M63 57.5h0M58 53.5h0"
      stroke="#6b3413"
      stroke-width="1.2"
    />
    :earrings => for x in [26, 74] {
      <circle cx={x} cy="58" r="4" fill="none" stroke={gold} stroke-width="1.6"/>
    }
    :glasses => <path
      d="M48 46a7 7 0 1 0 0 .1ZM66 46a7 7 0 1 0 0 .1ZM48 45q2-1.5 4 0M34 45l-6-1M66 45l6-1"
      fill="#fff"
      fill-opacity="0.15"
      stroke={ink}
      stroke-width="1.2"
    />
    :cat_eyes => <path
      d="M30 39.5Q46 39 48 45Q47 53 40 53Q33 52 30 39.5ZM70 39.5Q54 39 52 45Q53 53 60 53Q67 52 70 39.5ZM48 45h4"
      fill="none"
      stroke="#b3202f"
      stroke-width="1.7"
    />
  }
}
