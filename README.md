# Inside the Photo Booth

A game in HTML and SVG. Customers pull faces behind the curtain, and you work the one slow arm that
carries their strips through developer, rinse, fixer and dryer. Each picture is computed from how it
was soaked, and is pasted into the album of your shift.

Click a station, or press 1 to 6, to send the arm there. It lifts a strip if its clip is empty, and
otherwise lets go of the one it has. Take each strip out while its needle is in the green, and let it
drip before the next bath. X stops the arm, and P pauses. Pick a strip in the album to see what
happened to it, or to save it as an SVG file.

It's written in Stet, whose pages are experimental. It has only been tried in Chromium.

    stet run --watch    # serves the page
    stet test           # runs the tests
    stet prove          # proves the claims
    stet release        # writes the site to site/dist

## The rules

The brief leaves the numbers and the scoring open, so these are this page's own choices.

| Bath | Safe span when fresh | Too little | Too long |
|-|-|-|-|
| Developer | 6 to 10 s | pale | muddy |
| Rinse | 4 to 8 s | streaked | warped |
| Fixer | 8 to 15 s | fogged | bleached |
| Dryer | 7 to 14 s | smudged | scorched |

- **Strength.** A weak bath works more slowly, so its safe span starts later and ends at the same
  time. A very weak one has no safe span. The dryer counts as a bath, whose strength is its heat.
- **Drips.** A strip leaves a liquid with five drops, which take 1.5 s to fall, and fall only while
  the arm rests. Each one that's left takes 3 points from the next bath, down to 40%. The developer
  loses 2 points for each strip. Twice in a shift, you can refill a bath that no strip is using.
- **The arm.** It remembers four orders, and takes a double click as one. A strip doesn't soak on the
  arm, and can be put back where it came from. Any number of strips can wait at the camera.
- **Flaws.** A flaw counts a point for each percent of a bath's work that's left undone, or for each
  tenth of a second too long. A strip with flaws is passable under 50 points, and otherwise spoiled.
- **Pay.** A perfect strip earns 50¢ and a 50¢ tip, which shrinks by 1¢ a second after a wait of 50 s.
  A passable one earns half, and a spoiled one nothing. Stars come at 40%, 60% and 80% of $1 a head.
- **Advice.** The line under the controls doesn't look ahead. It's enough for a perfect Quiet Tuesday,
  but the busy shifts need a plan.
- **The clock** stops in a pause, in a close-up, and when you leave the window.
- **What's kept.** The browser remembers your best takings and whether the sound is on. An album lasts
  until you leave its shift. An address that ends in `?crowd=7`, or any other number, always brings
  the same customers.

## What's proved

These hold whatever the player does.

- Each bath holds at most one strip. The arm carries at most one, since its type has room for no more.
- A strip enters the baths in order, skips none, and never overtakes another.
- Every strip keeps its own customer's four faces, in their order, and the arm never loses a strip.
- A soak starts from zero. Each tick of the booth adds one tick to the soak of each strip that's lying
  in a bath, and to no other. Moving a strip never changes a soak, and the strength that a soak
  records is the one that its bath has for the whole stay.
- A picture has no flaw exactly when each of its soaks was long enough for that strength, and not too
  long.
- A drained strip doesn't weaken the next bath, and a wet one takes 3 points a drop, down to 40%.
- The arm moves at most one step in a tick, and is only ever lowered over a station.
- A flawed strip never pays more than a perfect one, and no strip pays more for a longer wait.

## What's only tested

- That the rules add up to a game: soaks agree with a stopwatch under random play, drops fall at the
  right pace, the faces on a strip are the ones that the flashes caught, and each shift can be won
  with three stars.
- Which flaw a bad soak gives and how badly, and the exact pay and stars.
- Everything that's drawn. Page tests play whole strips and a whole shift, and read back the timers,
  gauges, faces, stains, album, summary and saved records.
- When each sound is due. Nothing checks how they sound.

## The code

All of it is in site/src. rules/ has the rules and their claims, with no vars or views. game.stet has
the state and the clock, art/ draws portraits and prints, and views/ has the screens.

The page uses Stet's look, icons, dialog, tooltips, shortcuts and extra/zoomable. It leaves out
toasts, which would cover the controls during play, and tabs, since both sides of the wall have to be
seen at once. It has no use for extra/data_table, as a strip's account is four gauges and not a table.
