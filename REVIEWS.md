# Reviews

## 2027-01-08, of 913c60c

I played the built page in Chromium, with real clicks and keys, and mostly stepped its frames by hand.

- Eighteen random shifts, of all three kinds, had wet dips, put-backs, refills and early ends. Their
  timers, strengths, verdicts, pay and totals all matched a separate model of README.md's rules, and
  each kept album had the same close-ups and pictures after a reload.
- I found nothing wrong with double clicks, keys after a button has gone, odd crowd numbers, the hold,
  windows from 300 by 150 to 1920 by 1080, saved SVG files, two tabs, damaged albums, full or blocked
  storage, or the clock in real time.
- I didn't try another browser or a real phone, or listen to the sounds.

### Bugs

**1. The advice says to lift a strip, and then to put it back, which can spoil it.**

- Input: on Quiet Tuesday with `?crowd=1`, rush the first three strips through with no draining, and
  use no refill. Give Ziggy's 7 s in the developer, and dip it wet in the rinse, which falls to 40%. The
  advice is "The rinse is too weak for a perfect strip. Lift it as its needle nears the red." Lift it at
  8.0 s, the last moment before the red.
- Right answer: advice to drain the strip and take it on. The player did as told, and README.md says
  that the advice never says to wait for a green that isn't coming.
- What it did: it said "That strip needs longer in the rinse. You can put it back.", and lit Put back,
  for as long as the strip was held. Put back, the strip is "Too long!" at once. Lifted at 7.4 s and put
  back, it's again to be lifted "as its needle nears the red". The same happens after "It's too late for
  a perfect strip".
- What it costs: take the strip on wet to the fixer, now 40%, lift it at 15.0 s, drain it, and dry it
  for 13.4 s. It's passable, and pays $0.26. Obeying Put back in both baths, and then "Lift it out"
  promptly, made those soaks 9.2 s and 16.2 s. It was warped and bleached too, spoiled, and paid $0.00.

**2. Following the advice within a second doesn't always give a perfect Quiet Tuesday.**

- Input: on Quiet Tuesday with `?crowd=1`, press each station's key 0.8 s after it lights up.
- Right answer: four perfect strips. README.md's rule says that the advice gives a perfect Quiet Tuesday
  "only to a player who follows it within a second", and that "a slower one needs luck". A test's title
  promises it "even a second late". If the owner meant only that a second is needed, and not that it's
  enough, it's those words that are wrong.
- What it did: Ivor's and Ziggy's strips were muddy, after 11.6 s and 10.8 s in the developer. The shift
  took $2.96, which is two stars. At 0.7 s, Ivor's was muddy, and it took $3.48. In the rules alone,
  every steady delay up to 0.6 s took $4.00.

### For the owner to decide

README.md gives or allows each of these, but a player could lose by them.

- **A bath with no green gets no warning while another strip is soaking.** On New Year's Eve, with a
  Glossy in a 40% rinse and another strip in the developer, the advice stayed at "Let it soak. Lift a
  strip when its needle is in the green." The rinse's timer went from "Not yet" straight to "Too long!".
- **The advice never mentions a refill.** With a strip 1.0 s into a 40% rinse, and both refills left, it
  says that the rinse is too weak for a perfect strip. A refill then would bring the green back.
- **One strip replaces a whole kept album.** Starting the same kind of shift and delivering one spoiled
  strip replaced the earlier album, with no warning and no way back.
- **Zooming in with two fingers doesn't put the booth on hold.** In an emulated phone of 390 by 750, at
  2.5 times, the timers were out of sight, and a strip went from 2.0 s to "12.0 s Too long!".
