// What the page says about a shift.
import ./rules/advice { Advice }
import ./rules/arm { most_orders }
import ./rules/baths { Soak, full_strength, seconds }
import ./rules/booth { Booth, Refusal }
import ./rules/papers { Paper }
import ./rules/strip { Station, Strip }

// What the arm would do if it were sent to a station, or none if there's nothing to do there.
pub fn job_at(booth: Booth, station: Station) -> Text? {
  var after = copy booth
  after.work(station) catch _ { return none }
  if after.carried() is some(strip) { return "Lift {strip.sitting.person.name}" }

  strip = try booth.carried()
  if strip.station == station { return "Put back" }
  bath = station.bath else return "Deliver {strip.sitting.person.name}"
  verb = if bath == :dryer { "Hang" } else { "Dip" }
  loss = booth.strength(bath) - after.strength(bath)
  if loss > 0 { "{verb} wet, −{loss}%" } else { "{verb} {strip.sitting.person.name}" }
}

pub fn safe_span(soak: Soak, paper: Paper) -> Text {
  if not soak.has_safe_span(paper) { return "Too weak" }
  "{seconds(soak.needed(paper))}–{seconds(soak.longest(paper))} s"
}

// How long a strip soaked, and at what strength.
pub fn soak_figures(soak: Soak) -> Text {
  weak = "{seconds(soak.refilled_at else soak.ticks)} s at {soak.strength}%"
  refilled_at = soak.refilled_at else return weak
  if refilled_at == soak.ticks { return "{weak}, all before the refill" }
  fresh = "{seconds(soak.ticks - refilled_at)} s at {full_strength}%"
  if refilled_at == 0 { fresh } else { "{seconds(soak.ticks)} s: {weak}, then {fresh}" }
}

pub fn timer_word(soak: Soak, paper: Paper) -> Str {
  match soak.progress(paper) {
    :early => if soak.is_done(paper) { "Lift now" } else { "Not yet" }
    :ready => "Ready"
    :urgent => "Hurry!"
    :overdue => "Too long!"
  }
}

pub fn advice_line(advice: Advice) -> Text {
  match advice {
    :wait_for_customer => "Four flashes, and then a strip drops from the camera."
    :wait_for_baths => "Let it soak. Lift a strip when its needle is in the green."
    :wait_for_arm => "Let the arm catch up."
    :drain(next) => "Hold still while it drips, or the drops will weaken the {next.name}."
    :lift(:camera) => "A strip is waiting. Lift it from the camera."
    :lift(station) => "The strip in the {station.name} is done. Lift it out."
    :pass_on(station) => "Now take it to the {station.name}."
    :soak_longer(station) => "That strip needs longer in the {station.name}. You can put it back."
    :make_room(_) => "The next bath is taken. Put this strip back, and move the one ahead."
    :too_weak(station) =>
      "The {station.name} is too weak for a perfect strip. Lift it as its needle nears the red."
    :refilled_too_late(station) =>
      "It's too late for a perfect strip. Lift it as the {station.name}'s needle nears the red."
    :all_done => "That's the last strip of the shift."
  }
}

pub fn refusal_line(refusal: Refusal) -> Text {
  match refusal {
    :empty(:slot) => "The slot is for finished strips. Bring one from the dryer."
    :empty(station) => "There's nothing to lift from the {station.name}."
    :occupied(station) => "The {station.name} holds one strip, and it's taken."
    :out_of_order(due) => "That strip has to go to the {due.name} next."
    :too_many_orders => "The arm can only remember {most_orders} orders."
  }
}

const compliments: List<Text> = [
  "That's going in my wallet!",
  "Oh, I'm gorgeous.",
  "One for Mother!",
  "Worth every cent.",
  "It's me to the life!",
]

// What a customer says on seeing their strip.
pub fn remark(strip: Strip) -> Str {
  fault = strip.look().worst() else return compliments[(strip.number - 1) % compliments.size]
  match fault {
    :pale => "Am I a ghost?"
    :muddy => "Was this taken in gravy?"
    :streaked => "Was it raining in there?"
    :warped => "My head isn't that shape."
    :fogged => "I don't recall being purple."
    :bleached => "I look a hundred years old."
    :smudged => "It's all over my thumb!"
    :scorched => "Do I smell toast?"
  }
}
