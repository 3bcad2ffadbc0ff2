// The other side of the wall: the customer behind the curtain, the queue, and the latest verdict.
import /site/src/art/mark { MarkPicture }
import /site/src/art/portrait { Snapshot }
import /site/src/game
import /site/src/rules/baths { ticks_per_second }
import /site/src/rules/look { Grade }
import /site/src/rules/pay { dollars, pay_for }
import /site/src/rules/people { Expression, Face, Sitting, faces_per_strip }
import /site/src/rules/shift { Pose }
import /site/src/rules/strip { Strip }
import /site/src/words { remark }

pub view Front() {
  live pose = game.shift.pose()

  <section class="front" aria-label="Out front">
    <h2 class="marquee">"Photos"</h2>
    <Cubicle pose={@pose}/>
    <div class="sitting">
      <ol class="taken" aria-label="Faces taken so far">
        for i in 0..faces_per_strip {
          <li>
            if @pose is some(pose) and pose.taken.get(i) is some(face) {
              <Snapshot person={pose.person} face={face}/>
            } else {
              {i + 1}
            }
          </li>
        }
      </ol>
      <p class="countdown">
        if @pose is some(pose) {
          <b>{pose.person.name}</b>
          "'s {pose.paper.title} strip drops in {pose.ticks_left.ceil_div(ticks_per_second)} s"
        } else {
          "That was the last customer."
        }
      </p>
      <Queue/>
    </div>
    <div class="latest">
      if game.album.last() is some(strip) {
        <Reaction key={strip.number} strip={strip}/>
      } else {
        <p>"Photos delivered here"</p>
      }
    </div>
  </section>
}

view Cubicle(pose: Pose?) {
  <div class="cubicle" class.closed={pose is none}>
    if pose is some(now) {
      <div key={now.person.name} class="sitter">
        <Snapshot person={now.person} face={now.face}/>
      </div>
      // A new key makes a new element, whose animation is the flash.
      if not now.taken.is_empty() { <div key={now.taken.size} class="flash"></div> }
    }
    <div class="curtain left"></div>
    <div class="curtain right"></div>
  </div>
}

view Queue() {
  live sittings: List<Sitting> = game.shift.queue()

  <p class="queue">
    for sitting in @sittings key sitting.person.name {
      <span class="place">
        <span class="head" aria-hidden="true">
          <Snapshot person={sitting.person} face={Face {}}/>
        </span>
        <MarkPicture paper={sitting.paper}/>
      </span>
    }
    <span class="length">"{@sittings.size} in line"</span>
  </p>
}

table feeling(grade: Grade) -> Expression {
  :perfect  => :laugh
  :passable => :smirk
  :spoiled  => :scowl
}

view Reaction(strip: Strip) {
  look = strip.look()

  <div class="reaction">
    <span class="head">
      <Snapshot person={strip.sitting.person} face={Face { expression: feeling(look.grade()) }}/>
    </span>
    <p>
      <q>{remark(strip)}</q>
      <small>"{look.verdict()}. {strip.sitting.person.name} paid {dollars(pay_for(strip))}."</small>
    </p>
  </div>
}
