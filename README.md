# Inside the Photo Booth

A game in HTML and SVG. Customers pull faces behind the curtain, and you work the one slow arm that
carries their strips through developer, rinse, fixer and dryer. Each picture is computed from how it
was soaked, and is pasted into the album of your shift. On the busy shifts they order three papers,
each with its own times, so read what's coming and plan for it.

Click a station, or press 1 to 6, to send the arm there. It lifts a strip if its clip is empty, and
otherwise lets go of the one it has. Take each strip out while its needle is in the green, and let it
drip before the next bath. X stops the arm, and P pauses. Pick a strip in the album to see what
happened to it, or to save it as an SVG file.

It's written in Stet, whose pages are experimental. It has only been tried in Chromium.

    stet run --watch       # serves the page
    stet test              # runs the tests
    stet test --scripts    # also checks the pixels of prints and gauges, with the `chromium` that's on PATH
    stet prove             # proves the claims
    stet release           # writes the site to site/dist

## The rules

The papers' numbers are the owner's. The brief leaves the rest open, so they're this page's own choices.
The times in the baths are the safe spans when they're fresh.

| Paper | Developer | Rinse | Fixer | Dryer | Drops | Wear | Price | Full tip until |
|-|-|-|-|-|-|-|-|-|
| Glossy | 6–10 s | 4–8 s | 8–15 s | 7–14 s | 5 | 2 | 50¢ | 50 s |
| Express | 4–8 s | 3–7 s | 5–12 s | 4–12 s | 3 | 1 | 30¢ | 45 s |
| Sepia | 8–14 s | 6–12 s | 10–19 s | 9–18 s | 6 | 4 | 70¢ | 75 s |

| Bath | Too little | Too long |
|-|-|-|
| Developer | pale | muddy |
| Rinse | streaked | warped |
| Fixer | fogged | bleached |
| Dryer | smudged | scorched |

- **Papers.** A strip keeps the paper that its customer ordered, and is timed, judged and paid by that
  row alone. The span that's shown for it is the one that it's judged by. Glossy prints in color, Express
  in black and white, and Sepia in brown, on cream card with a scalloped edge.
- **Who orders what.** Quiet Tuesday is all Glossy. The Fair has three Glossy, two Express and two
  Sepia, and New Year's Eve has four, three and three. They're shuffled for each shift.
- **Seeing it coming.** The countdown names the sitter's paper. Each paper has a mark, with its own
  letter and shape, on a strip in a bath or on the arm, and on a customer in the line. The camera names the
  paper that it will give next, after any that's on the arm. An unused bath names the next to enter it,
  with its span at the present strength. Both count customers who have yet to sit. A lifted strip's needle
  and time stay on its bath's gauge until it moves on.
- **Strength.** A weak bath works more slowly, so its safe span starts later and ends at the same
  time. A very weak one has no safe span. The dryer counts as a bath, whose strength is its heat.
- **Drips.** A strip leaves a liquid with its paper's drops, which take 0.3 s each to fall, and fall only
  while the arm rests. Each one that's left takes 3 points from the next bath, down to 40%. The developer
  loses the paper's wear when a strip moves on, even if it was refilled during that strip's stay.
- **Refills.** Twice in a shift, you can bring any weak bath back to 100%, even if a strip is lying in it
  or has been lifted from it. That takes no time, and leaves the other baths, the arm, its orders and the
  drops alone. The strip stays where it is, and its timer carries on. It soaks at 100% from then on, so if
  it's not yet ready, its safe span can start sooner. The time that it has already had still counts at the
  old strength, so a refill alone changes no picture, and one can come too late for a perfect strip. The
  advice says so once there's nothing else to do. The close-up gives the time at each strength.
- **The arm.** It remembers four orders. It ignores a repeat of the last one until it has carried that
  out and come back up, so a double click counts once. A strip doesn't soak on the arm, and can be put
  back where it came from. Any number of strips can wait at the camera.
- **Flaws.** A flaw counts a point for each percent of a bath's work that's left undone, or for each
  tenth of a second too long. A strip with flaws is passable under 50 points, and otherwise spoiled.
- **Pay.** A perfect strip earns its price and a 50¢ tip, which shrinks by 1¢ a second after the wait in
  the table. A passable one earns half, and a spoiled one nothing. A flawed strip never pays more than a
  perfect one on the same paper, so a perfect Express's tip stops shrinking at 10¢. Every shift's papers
  come to a possible $1 a head, and stars come at 40%, 60% and 80% of that.
- **Where the money went.** The summary splits the possible takings into taken, lost to waiting, lost to
  flaws and not delivered, for each paper in the shift and in total. A delivered strip loses to waiting
  whatever its tip shrank by, even if it's spoiled, and the rest of its shortfall to flaws. The four are
  never negative, and add up to the possible takings.
- **Advice.** The line under the controls doesn't look ahead, so the busy shifts need a plan. On Quiet
  Tuesday with `?crowd=1`, a player who takes a steady 0.6 s to click each advised station makes four
  perfect strips, and $4.00. At 0.7 s, one is muddy, and the shift takes $3.48. At 0.8 s, two are, and it
  takes $2.96.
- **When a strip is done.** For the advice, that's from the start of its green. One with no green, since
  its bath is too weak or was refilled too late, is done from a second before the red. A strip on the arm
  needs longer if it isn't done and has at least 0.8 s left before the red, which is the least that
  putting it back adds. Otherwise it's to go on, or to be put back only because the next bath is taken.
- **A strip with no green.** Its timer says "Lift now" in the last second before the red, with no sound.
  Until then, if there's nothing to move, the advice says that its bath is too weak or that the refill
  came too late, whatever else is soaking. Of several, it names the one with the least time left, and on
  a tie the one nearest the slot. If the arm has been told to move it, the advice is to let the arm catch
  up, where it would otherwise be "Let it soak".
- **The clock** stops in a pause, in a close-up, and when you leave the window. If the browser stalls,
  a frame counts for a quarter of a second at most.
- **On hold.** No time passes while the baths' timers, with their gauges, are scrolled wholly out of the
  window. A notice says so, and offers "Back to the baths". No key orders or stops the arm meanwhile,
  but P still pauses, as does leaving the window. The clock goes on once any part of a timer is back,
  unless there's a pause or a close-up. The summary follows the last strip even on hold.
- **Small windows.** One that's at least 360 by 585, or 667 by 340, shows the customer and their
  countdown, the arm, the stations, the advice, Stop arm, the takings and Pause without scrolling. The
  sign, the titles and the waiting line may go to make room. A smaller one starts at the controls.
- **Gauges.** Every safe span has a green that's at least 3 pixels wide, and ends where the red begins. The
  needle passes under those last 3 pixels, so it never hides them. A bath with no safe span has no green.
- **High contrast.** With the browser's colors forced, light or dark, a gauge keeps its own, and gets an
  edge. The advised station is filled with the highlight color, and others that would take an order are
  outlined.
- **What's kept.** The browser remembers your best takings and whether the sound is on. Takings count
  as soon as they're earned, even if you never finish the shift. A reload doesn't resume one. An
  address that ends in `?crowd=7`, or any other whole number of up to 18 digits, always brings the same
  customers, and fixes the order of each shift's papers.
- **Kept albums.** The browser keeps the latest album of each kind of shift, which "See the album" opens
  from the first screen. Each delivery saves that shift's whole album in place of the kept one, so of
  two tabs, the last to deliver wins. An album that you're looking at stays as it is until you go back.
  One that can't be read counts as none. If the browser won't store it, the page says so and plays on.
  Each strip keeps its paper, and one that was kept before there were papers is Glossy.
- **A failed save** of the shift's album, the takings or the sound is reported next to Stop arm, and in
  the summary. The notice covers nothing, so it has no Dismiss. It goes once the same thing has been saved.

## Limits

- The advice never suggests a refill.
- A lift takes at least 0.4 s, so obeying "Lift it out" on a narrower green ends in the red.
- Zooming with two fingers starts no hold, even if it takes the timers out of sight.
- Larger text can push Pause out of a small window.
- The keys go by their character, and not by their place on the keyboard.

## What's proved

These hold whatever the player does. They cover the four things that can change a shift: a tick of the
clock, an order, a stop and a refill. A tick is a tenth of a second, and a soak is one strip's stay in
one bath.

- **Baths.** Each holds at most one strip. A strip enters them in order, skips none, and never
  overtakes another.
- **Faces.** Every strip keeps its own customer's four faces, in their order, and none is ever lost.
  Customers keep sitting, and their strips keep dropping on time, whatever the arm does.
- **Papers.** Every strip keeps the paper that its customer ordered. A shift has as many of each as
  the code asks for. That those are the numbers above is only tested.
- **Soaks.** A soak starts from zero. It grows with each tick that its strip lies in the bath, and that
  tick counts at the strength that the bath has then. Nothing else changes how much a strip has soaked.
- **Flaws.** A strip has a flaw exactly when it had too little of a bath, allowing for the bath's
  strength, or too long in it. That goes by its own paper's times, and the flaw is the one in the table
  above. It's spoiled exactly when its flaws come to 50 points or more. How many points each one counts,
  and which of them names the strip, are only tested.
- **What's coming.** A bath's timer follows the paper and the soak that its strip is judged by, even
  while the strip is on the arm. An unused bath names the next paper to enter it, at its present
  strength, and the camera names the next to leave it. They name none only when no more are coming.
- **Drips.** A strip leaves a liquid with its paper's drops, and loses one for every three ticks that the
  arm stands still. A bath loses 3 points for each drop that's brought to it, and the developer the wear
  of each strip that moves on, down to 40%. Nothing else weakens a bath.
- **Refills.** A shift has two. One is spent exactly when some are left and the bath is weak. It brings
  that bath to 100%, moves no strip, and leaves the other baths, the drops, the arm and its orders alone.
  By itself it changes no strip's time or flaws, and it never makes a safe span start later. In an unused
  bath, it changes no strip at all.
- **The arm** carries at most one strip, since its type has room for no more. It moves at most one step
  in a tick, gets nearer to its next order with each one, and is only ever lowered over a station.
  It takes hold or lets go only when it's right down at the station that it was sent to.
- **Orders.** One is ignored only if it repeats the last, or the clip is still down at that station.
  Any other is accepted exactly when fewer than four are waiting and it can be carried out after them.
  Nothing that happens later can make it impossible. An order or a stop moves nothing by itself.
- **Advice.** It only asks for an order that the arm will take, and never calls a fresh bath too weak.
  It never says to wait for an idle arm, or for a customer who isn't coming. It says "Let it soak" only
  when some strip has a green ahead, and so has every soaking strip that isn't done. It says to lift a
  strip from a bath only when it's done, and with the clip free, leaves none there that could move on.
  With nothing to move, it warns of any strip with no green, and picks the one that the rule above gives.
  It never says that a strip needs longer with under 0.8 s left before the red. That a put-back costs
  just that much is only tested, and so is when it says to drain, to go on or to make room.
- **The album** has just the delivered strips, oldest first, and they never change again. A shift is
  over exactly when it has them all.
- **Kept albums.** A shift has an album to keep from its first delivery on, with all its delivered
  strips in order. Its saved text reads back with the same faces, papers, soaks and waits, which are all
  that a strip's look and pay depend on. Storing it in the browser and fetching it are only tested.
- **Pay.** A customer waits from when their strip drops until it's delivered. A strip pays its own
  paper's price and tip, as given above. A flawed strip never pays more than a perfect one on the same
  paper, however late that one is. No strip pays more for a longer wait, and only a spoiled one is free.
  Adding up the pay for the takings, the stars and your best is only tested.
- **Where the money went.** In each row of the summary's table, the four amounts are never negative, and
  add up to the possible takings, which in total are $1 a head. Taken is what the delivered strips paid.
  Lost to waiting is what their tips shrank by, and not delivered is the most that the others could have
  paid. Those last two are proved for each paper's row, and only tested for the total.
- **The page.** Only its clock makes time pass in a shift, or saves an album. The code that plays the
  booth's sounds starts none while it's muted. That no print is drawn with another's flaws is only
  tested, though the ids that keep them apart are proved to differ.

### Where the proofs stop

- They count ticks, and not seconds. Turning frames into ticks, and stopping the clock, are only tested.
- They end at the values that a view is given. No claim says what's drawn, which strip or id a view
  passes on, or which click or key makes which call.
- They say which orders may be ignored. That a double click always is ignored is only tested.
- The rules for a tick, an order and the camera's view are proved not to panic, except in `Strip.tick`,
  whose counts are checked for overflow at run time. Elsewhere, an index or a sum that isn't proved is
  checked at run time too, and a claim covers only the calls that return.
- The claims about the page rely on Stet's model of pages, which is experimental.

## What's only tested

- That the rules add up to a game: the faces on a strip are the ones that were being pulled at the
  flashes, the arm takes as long as it should, and each shift can be won with three stars. For the busy
  ones, a search finds such a win with each of fifty crowds. Quiet Tuesday comes out perfect for a player
  who looks at the advice at a steady rate, once a second or faster, and acts on it at once.
- That a crowd's number fixes the order of its papers, that orders differ, and that the papers have no
  say in its people and faces.
- How many points a flaw counts, on every paper, at every strength and for every time up to 26 s. With
  a refill, that's at four strengths, and a refill at every 0.7 s. The stars are tested on examples.
- That a shift in which only unused baths are refilled plays and pays as it did when no others could be,
  on nine shifts that were recorded then.
- That a strip that needs longer can be put back and lifted again before the red, in sixty careless
  shifts. A timer's word is tested on every paper, bath and strength, with a refill at every 0.7 s.
- What the gauges look like. test/controls.stet plays the built page in Chromium, in the usual colors and
  in light and dark forced ones, and reads the screen. A gauge's bar, green, red and needle have to differ,
  and the advised station has to differ from the rest. A green of one tick has to show 3 pixels, in
  windows of about thirty widths and under the needle. The forced colors are Chromium's emulation.
- That the clock keeps time at 4, 60 and 144 frames a second, slows down below that, and stops in a
  pause, a close-up or a hidden tab. That it runs exactly while a timer is in sight is tested at random
  scrolls and sizes of window.
- What a print looks like. test/pictures.stet has Chromium draw prints, and reads their pixels. On each
  paper, each of the eight flaws has to be recognized as itself, even at one point, to show more as it
  gets worse, and to show beside any other, at 24 points each. A perfect Glossy has to match what the
  camera saw, frame by frame, and no two expressions may look alike. In test/papers.stet, a perfect
  Express has to have more contrast and deeper blacks than a pale or bleached print, and a perfect Sepia
  more contrast and a cleaner margin than a muddy or scorched one. These prints are of four customers at
  most, and are drawn alone, without the page's style sheets.
- The rest of what's drawn. Page tests play whole strips and a whole shift, and read back the timers,
  gauges, papers, marks, tables, album, summary and saved records. They check that a strip has its own
  faces and flaws in the darkroom, the album and the close-up, and that no two prints in the first two
  share a flaw's filter or gradient.
- That a station is lit exactly when it would take an order, and that a shift starts with its timers
  and advice in view, in twenty shapes of window.
- That the parts of a shift are in view and don't overlap, in over a hundred shapes of window. That's
  with and without a failed save, in the browser's usual size of text, and with the fonts of the machine
  that runs the tests.
- That takings are on record from the moment that they're earned.
- That each kind of shift keeps its last album, through random shifts and reloads, two tabs, damaged
  text and full storage, and that a kept strip has the close-up and the file that it had in play.
- That an album from before there were papers opens as Glossy, with the same look and pay.
- When each sound is due, and that the audio is switched on for it.

Nothing checks how the sounds sound. That the clock stops when the window loses the focus but stays in
view has only been tried by hand, since no step of a page test was found that does that.

## The code

The page is in site/src. rules/ has the rules and their claims, with no vars or views. game.stet has
the state and the clock, sight.stet watches the timers, and records.stet and albums.stet use the
browser's storage. art/ draws portraits, prints and marks, and views/ has the screens. The checks of
pixels are in test/, and proofs/ has what `stet prove` saved to be quicker next time.

A kept strip's look and pay are worked out afresh from its paper, soaks and wait. So a change to the
safe spans or the prices would change kept albums too, unless it gives them a new version.

The page uses Stet's look, icons, dialog, tooltips, shortcuts, extra/zoomable and extra/data_table. It
leaves out toasts, which would cover the controls during play and can be dismissed, as the notice of a
hold mustn't be. Stet's notice of a failed save covers them too, so the page draws its own. It leaves out
tabs, since both sides of the wall have to be seen at once.
