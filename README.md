# Inside the Photo Booth

This is a game of timing and planning that runs in a web page. Customers pull faces behind the curtain,
and you work the one slow arm that carries their strips through developer, rinse, fixer and dryer. Each
picture is computed from how it was soaked, and is pasted into the album of your shift. Good pictures
and short waits earn the most.

It's written in Stet, whose pages are experimental, and it has only been tried in Chromium.

## Your first strip

Run this in the project's folder:

    stet run --watch

1. Open <http://127.0.0.1:8080/?crowd=1>, and click **Quiet Tuesday**.
2. After five seconds, Pearl's strip drops from the camera. Press **1** to lift it, and **2** to dip it
   in the developer.
3. When the developer's timer says "6.0 s Ready", press **2** to lift the strip. Let it drip until the
   rinse says "Dip Pearl", and press **3**.
4. At "4.0 s Ready", press **3**. Wait for "Dip Pearl", and press **4**.
5. At "8.0 s Ready", press **4**. Wait for "Hang Pearl", and press **5**. Nell's strip drops about now,
   and can wait.
6. At "7.0 s Ready", press **5**, and then **6** to deliver the strip.

You can take a second over each key. Pearl says "That's going in my wallet!", and the album shows her
strip as "Perfect $1.00".

## How to play

Click a station, or press 1 to 6, to send the arm there. It lifts a strip if its clip is empty, and
otherwise lets go of the one that it has. Take each strip out while its needle is in the green, and let
it drip before the next bath. X stops the arm, and P pauses. Pick a strip in the album to see a close-up
of what happened to it, or to save it as an SVG file.

## The rules

The papers' numbers are the owner's, and the other rules are this page's own choices. The times are the
safe spans in fresh baths.

| Paper | Developer | Rinse | Fixer | Dryer | Drops | Wear | Price | Full tip until |
|-|-|-|-|-|-|-|-|-|
| Glossy | 6–10 s | 4–8 s | 8–15 s | 7–14 s | 5 | 2 | 50¢ | 50 s |
| Express | 4–8 s | 3–7 s | 5–12 s | 4–12 s | 3 | 1 | 30¢ | 45 s |
| Sepia | 8–14 s | 6–12 s | 10–19 s | 9–18 s | 6 | 4 | 70¢ | 75 s |

| Bath | Too little | Too long |
|-|-|-|
| Developer | pale | muddy |
| Rinse | streaked | warped |
| Fixer | fogged | bleached |
| Dryer | smudged | scorched |

**Papers.** A strip is timed, judged and paid by the paper that its customer asked for. Glossy prints in
color, Express in black and white, and Sepia in brown on scalloped cream card. Quiet Tuesday has four
Glossy. The Fair has three Glossy, two Express and two Sepia, and New Year's Eve has four, three and
three, shuffled for each shift. An address that ends in `?crowd=7`, or any whole number of up to 18
digits, always brings the same customers with the same papers.

**What's coming.** The countdown names the sitter's paper. Each paper has a mark, with its own letter and
shape, on a customer in line and on a strip in a bath or on the arm. The camera names the next paper that
it will give. An unused bath names the next to enter it, with its span at the present strength. Both
count customers who have yet to sit.

**The arm.** The arm carries one strip, and each bath holds one, but any number can wait at the camera. It
remembers four orders, and ignores a repeat of the last until it has done that and come back up, so a
double click counts once. A lifted strip doesn't soak, and can be put back. Its timer stays on its bath
until it moves on.

**Weak baths.** A strip leaves a liquid with its paper's drops, which take 0.3 s each to fall, and fall
only while the arm rests. Each drop that's left takes 3 points from the next bath's strength. The
developer loses the paper's wear when a strip moves on, even after a refill. No bath falls below 40%,
and the dryer's strength is its heat. A weak bath works more slowly, so its safe span starts later and
ends at the same time, and a very weak one has no safe span and no green.

**Refills.** Twice in a shift, you can bring a weak bath back to 100% at once, even while a strip is using
it. The time that the strip has already had still counts at the old strength. So a refill changes no
picture by itself, and it can bring the green sooner or come too late. The close-up gives the time at
each strength.

**Flaws and pay.** A flaw counts a point for each percent of a bath's work that's left undone, or for each
tenth of a second too long. A flawed strip is passable under 50 points, and otherwise spoiled. A perfect
strip earns its price and a 50¢ tip, which shrinks by 1¢ a second after the wait in the table. A passable
one earns half, and a spoiled one nothing. A perfect Express's tip stops at 10¢, so that a flawed one
never pays more. Every shift can take $1 a head, and stars come at 40%, 60% and 80% of that.

**Where the money went.** A shift's summary splits the possible takings into taken, lost to waiting, lost to flaws and not
delivered, for each of the shift's papers and in total. A delivered strip loses to waiting whatever its
tip shrank by, even if it's spoiled, and the rest of its shortfall to flaws.

**Advice.** The line under the controls says what to do next. It counts a strip as done from the start of
its green. A strip with no green is done a second before the red, when its timer silently says "Lift
now". The advice is the first of these that applies, once the arm has carried out its orders:

1. A strip on the arm needs longer if it isn't done and has at least 0.8 s left before the red, which is
   the least that putting it back adds. Otherwise it's to drain and go on, or to go back if the next bath
   is taken.
2. Lift a done strip that has room to move on.
3. Lift a strip from the camera, if the developer is free.
4. A strip has no green, because its bath is too weak or its refill came too late. Of several, this
   names the one nearest its red, and on a tie the one nearest the slot.
5. Let the strips soak, or wait for the next customer, if there is one.

It says to let the arm catch up instead if the arm can't take the advised order yet. It also says that
in place of the last, while the arm has yet to lift a strip with no green that it has been told to move.

**The clock.** Time stops in a pause, in a close-up and when you leave the window, and a stalled frame
counts for a quarter of a second at most. While the timers and their gauges are scrolled wholly out of
the window, the booth is on hold, and a notice offers "Back to the baths". On hold, no time passes and
no key works the arm, but you can still pause, and the summary still follows the last strip.

**What you see.** A window of at least 360 by 585, or 667 by 340, shows the customer, the countdown, the
arm, the stations, the advice, Stop arm, the takings and Pause without scrolling. The sign, the titles
and the waiting line may go to make room, and a smaller window starts at the controls. Every safe span
has a green of at least 3 pixels, which ends at the red, and the needle passes under those last 3. When
the browser forces its colors, a gauge keeps its own and gets an edge, the advised station is
highlighted, and the others that would take an order are outlined.

**Saving.** The browser keeps whether the sound is on, and each kind of shift's best takings and latest
album, which "See the album" opens. Takings count as soon as they're earned, and a reload doesn't resume
a shift. Each delivery replaces the whole kept album, so of two tabs the last to deliver wins, though an
album that you're looking at stays as it is. An album that can't be read counts as none. Old albums still
open, and one from before there were papers is Glossy. If a save fails, the game goes on, and says so by
Stop arm and in the summary until the same thing has been saved. That notice covers nothing, and has no
Dismiss.

## Limits

- The advice doesn't look ahead, so the busy shifts need a plan. Even on Quiet Tuesday, you have to obey
  it quickly. With `?crowd=1`, taking a steady 0.6 s to click each advised station makes four perfect
  strips and $4.00. At 0.7 s, one strip is muddy and the shift takes $3.48. At 0.8 s, two are, and it
  takes $2.96.
- The advice never suggests a refill.
- A lift takes at least 0.4 s, so obeying "Lift it out" on a narrower green ends in the red.
- Zooming with two fingers starts no hold, even if it takes the timers out of sight.
- Larger text can push Pause out of a small window.
- The keys go by their character, and not by their place on the keyboard.

## What's proved

These hold whatever the player does, through every order, stop, refill and tick of the clock. A tick is a
tenth of a second, and a soak is one strip's stay in one bath.

- Each bath holds at most one strip. A strip enters them in turn, skips none, and never overtakes another.
- Strips drop on time, and none is lost. Each keeps its customer's paper, and their four faces in the
  order they were taken. The album has just the delivered strips, oldest first, which never change
  again, and a shift is over exactly when it has them all.
- A soak starts from zero, and grows only while its strip lies in the bath, at that bath's strength.
  Drops fall and baths weaken just as the rules say, and nothing else weakens a bath.
- A refill is spent exactly when one is left and the bath is weak. It brings that bath to 100%, and
  changes no other bath, no strip's place, time or flaws, and nothing about the arm or the drops. It
  never makes a safe span start later.
- A strip has each flaw in the table exactly when it had too little of that bath, or too long in it. It's
  spoiled exactly when its flaws come to 50 points or more.
- A timer follows the paper and the soak that its strip is judged by. The camera and an unused bath name
  the paper that's really next, and name none only when no more are coming.
- The arm carries at most one strip, and moves at most a step in a tick, always toward its next order.
  It's only lowered over a station, and takes hold or lets go only at the one that it was sent to.
- An order is ignored only if it repeats the last, or the clip is still down there. Any other is accepted
  exactly when fewer than four are waiting and it can be carried out after them, and nothing can make it
  impossible later. An order or a stop moves nothing by itself.
- The advice only asks for an order that the arm will take. It never calls a fresh bath too weak, and
  never says to wait for an idle arm, or for a customer or a green that isn't coming. It never says that
  a strip needs longer with under 0.8 s left, or "Let it soak" while a soaking strip that isn't done has
  no green. It lifts only a done strip from a bath. With the clip free and the arm caught up, it lifts
  one whenever one could move on, and with nothing to move, it gives the warning that the rules call for.
- A strip pays as the rules say, for the wait from its drop to its delivery. A flawed strip never pays
  more than a perfect one on the same paper, a longer wait never pays more, and only a spoiled strip is
  free.
- In each row of the summary, the four amounts are never negative and add up to the possible takings, and
  taken is what the strips paid. In each paper's row, the other three follow the rules too.
- From its first delivery, a shift has an album to keep with all its delivered strips, whose saved text
  reads back unchanged.
- Only the page's clock makes time pass or saves an album, and the code that plays the sounds starts none
  while muted. These rely on Stet's experimental model of pages.

The proofs count ticks, and not seconds. They end at the values that a view is given, so none says what's
drawn or what a click calls. A tick, an order and the camera's view are proved not to panic, unless a
strip's count of ticks overflows. Elsewhere, an unproved index or sum is checked at run time, and a claim
covers only the calls that return.

## What's only tested

- Every shift can be won with three stars. For the busy ones, a search finds a win with each of fifty
  crowds. Nine recorded shifts have to come to the same takings, flaws and waits.
- Each shift has the numbers of papers above, a crowd's number fixes its customers, and a strip's faces
  are the ones that were being pulled at the flashes.
- The arm takes as long as it should, a double click counts once, and putting a strip back costs 0.8 s.
- A flaw counts the right points, and a timer has the right word, on every paper and at every strength,
  and with a sample of refills. Examples cover which flaw names a strip, the takings, the stars, and the
  rest of the summary's total row.
- Examples cover the rest of the advice, such as when to drain, go on or make room, and the delays under
  Limits.
- The clock keeps time at 4, 60 and 144 frames a second, and stops in a pause, a close-up, a hidden tab
  or a hold.
- Page tests play strips and whole shifts, including the one above, and read back what's shown. They
  check that each print has its own faces and flaws, and that a station is lit exactly when it would take
  an order.
- A shift's parts are in view and apart in over a hundred shapes of window, at the usual size of text and
  with the test machine's fonts.
- Takings and albums are kept through reloads, two tabs, damaged text and full storage, and old albums
  open.
- In Chromium's pixels, each flaw can be recognized on each paper, grows as it gets worse, and shows
  beside another on a passable strip. A perfect Glossy shows what the camera saw, no two expressions look
  alike, and no paper's own look passes for a flaw. These prints are of four customers at most, and are
  drawn without the page's style sheets.
- In Chromium's pixels, a gauge's parts and the advised station stand out, in the usual colors and in
  emulated forced ones, and even a green of one tick shows.
- Each sound is due at the right moment, though nothing checks how it sounds.

That the clock stops when the window loses the focus but stays in view has only been tried by hand.

## The code

    stet test              # runs the tests
    stet test --scripts    # also checks pixels, with the `chromium` that's on PATH
    stet prove             # proves the claims
    stet release           # writes the site to site/dist

The page is in site/src. There, rules/ has the rules and their claims, game.stet has the state and the
clock, art/ draws the pictures, and views/ has the screens. site/layouts.css names the booth's four
layouts, and has all that changes between them. Tests lie beside what they test, and the page tests share
the steps in playing.tests, reading.tests and measuring.tests. The checks of pixels are in test/.

A kept strip's look and pay are worked out afresh from its paper, soaks and wait. So a change to the
safe spans or the prices would change kept albums too, unless it gives them a new version.

The page uses Stet's look, icons, dialog, tooltips, shortcuts, extra/zoomable and extra/data_table. It
leaves out toasts and Stet's notice of a failed save, which would cover the controls, and tabs, since
both sides of the wall have to be seen at once.
