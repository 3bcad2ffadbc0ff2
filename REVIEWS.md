# Reviews

Each is of the commit that it names. Since then, the put-back and the green that wasn't drawn have been
mended, and so have the missing warning, high contrast and the notice of a failed save. The owner has
left the other points as built.

## 2027-01-08, of 913c60c

I played the built page in Chromium, with real clicks and keys, and mostly stepped its frames by hand.

- Eighteen random shifts, of all three kinds, had wet dips, put-backs, refills and early ends. Their
  timers, strengths, verdicts, pay and totals all matched a separate model of README.md's rules, and
  each kept album had the same close-ups and pictures after a reload.
- I found nothing wrong with double clicks, keys after a button has gone, odd crowd numbers, the hold,
  windows from 300 by 150 to 1920 by 1080, saved SVG files, two tabs, damaged albums, full or blocked
  storage, or the clock in real time.
- I didn't try another browser or a real phone, or listen to the sounds.

### Bugs

**1. The advice says to lift a strip, and then to put it back, which can spoil it.**

- Input: on Quiet Tuesday with `?crowd=1`, rush the first three strips through with no draining, and
  use no refill. Give Ziggy's 7 s in the developer, and dip it wet in the rinse, which falls to 40%. The
  advice is "The rinse is too weak for a perfect strip. Lift it as its needle nears the red." Lift it at
  8.0 s, the last moment before the red.
- Right answer: advice to drain the strip and take it on. The player did as told, and README.md says
  that the advice never says to wait for a green that isn't coming.
- What it did: it said "That strip needs longer in the rinse. You can put it back.", and lit Put back,
  for as long as the strip was held. Put back, the strip is "Too long!" at once. Lifted at 7.4 s and put
  back, it's again to be lifted "as its needle nears the red". The same happens after "It's too late for
  a perfect strip".
- What it costs: take the strip on wet to the fixer, now 40%, lift it at 15.0 s, drain it, and dry it
  for 13.4 s. It's passable, and pays $0.26. Obeying Put back in both baths, and then "Lift it out"
  promptly, made those soaks 9.2 s and 16.2 s. It was warped and bleached too, spoiled, and paid $0.00.

**2. Following the advice within a second doesn't always give a perfect Quiet Tuesday.**

- Input: on Quiet Tuesday with `?crowd=1`, press each station's key 0.8 s after it lights up.
- Right answer: four perfect strips. README.md's rule says that the advice gives a perfect Quiet Tuesday
  "only to a player who follows it within a second", and that "a slower one needs luck". A test's title
  promises it "even a second late". If the owner meant only that a second is needed, and not that it's
  enough, it's those words that are wrong.
- What it did: Ivor's and Ziggy's strips were muddy, after 11.6 s and 10.8 s in the developer. The shift
  took $2.96, which is two stars. At 0.7 s, Ivor's was muddy, and it took $3.48. In the rules alone,
  every steady delay up to 0.6 s took $4.00.

### For the owner to decide

README.md gives or allows each of these, but a player could lose by them.

- **A bath with no green gets no warning while another strip is soaking.** On New Year's Eve, with a
  Glossy in a 40% rinse and another strip in the developer, the advice stayed at "Let it soak. Lift a
  strip when its needle is in the green." The rinse's timer went from "Not yet" straight to "Too long!".
- **The advice never mentions a refill.** With a strip 1.0 s into a 40% rinse, and both refills left, it
  says that the rinse is too weak for a perfect strip. A refill then would bring the green back.
- **One strip replaces a whole kept album.** Starting the same kind of shift and delivering one spoiled
  strip replaced the earlier album, with no warning and no way back.
- **Zooming in with two fingers doesn't put the booth on hold.** In an emulated phone of 390 by 750, at
  2.5 times, the timers were out of sight, and a strip went from 2.0 s to "12.0 s Too long!".

## 2027-01-08, a second review, of a68387c

The code is the same as in the review above, whose findings stand. I looked where it didn't, in the
release build in Chromium, with real clicks, keys and emulated touches.

- Three stars can be won with every order of papers, of which the Fair has 210 and New Year's Eve
  4,200. That's in the rules alone, by the tests' own search. It needed more than its six plans for 89
  orders, and 300 were enough.
- I found nothing wrong with turning a phone mid-shift, leaving the page and coming back with Back, a
  processor six times slower, reduced motion, or a double click on Carry on or on a strip.
- Nor with swipes, arrow keys, zoom and Save in the close-up, the pause and the summary on a small
  phone, or perfect prints of the darkest and lightest customers on each paper. No note was started
  while the page was muted, even after a reload, and they began again once it was unmuted.
- I didn't try another browser, a real phone or a screen reader, or listen to the sounds.

### Bugs

**1. The advice says to wait for the green, on a gauge that has none.** It's a small and rare one. Unlike
the case above, no other strip is soaking, and the page counts the bath as having a safe span.

- Input: on New Year's Eve with `?crowd=16`, rush each of the first three strips through as it drops,
  with no draining and no refill. Lift Kofi's Express from the developer once it's ready, and dip it wet
  in the rinse, which falls to 43%.
- Right answer: a green that can be seen, or advice that doesn't depend on one. README.md says to take
  a strip out while its needle is in the green, and that the advice shouldn't say to wait for a green
  that isn't coming.
- What it did: the rinse's gauge was gray and then red, with a green 0 pixels wide, just like a bath
  that's too weak. The advice was "Let it soak. Lift a strip when its needle is in the green." until the
  next strip dropped. The timer went from "6.9 s Not yet" to "7.0 s Hurry!" and "7.1 s Too long!".
- What it costs: pressing 3 on the very tick that the advice said "Lift it out" made the soak 7.4 s. With
  its other three soaks safe, the strip was warped, and paid $0.40 in place of $0.80. Its close-up says
  "Safe 7.0–7.0 s".

### For the owner to decide

- **High-contrast mode hides every gauge.** With forced colors emulated, light or dark, there's no bar,
  green or needle, and the advised station isn't lit. The advice still says to watch the needle. The
  timer's words remain, but nothing shows how soon a soaking strip will be ready.
- **A failed save covers the controls of a small window, and the clock runs on.** With storage full,
  deliver a strip. At 360 by 585, the notice hides the advice, Stop arm and half of each Refill. At 667
  by 340, it hides Stop arm, three Refills and part of the advice. It stays until it's dismissed.
- **Larger text pushes Pause off a phone's screen.** README.md says that only the usual size is tested.
  With the browser's text at 20 pixels, a shift starts with Pause out of view at 360 by 585, and the
  countdown too at 667 by 340. At 24 pixels and 390 by 750, two timers run together as "Too long!7.0 s".
- **The keys go by the character, and not by the key.** With a French or Czech keyboard's key events,
  the top row's 1 does nothing without Shift. With a Russian one's, P doesn't pause.
