# Reviews

## 2027-01-08, of 028b912

The tank is 1600 by 900, places are in pixels, and times count from when the colony appears.

### Bugs, worst first

**1. When one visitor lifts a finger from the water, the colony is snatched from another.**

- Input: at 10 s, put finger A on the water at (48, 700), then B on the neck at (1407, 503), and
  then C on the stem at (1399, 301). Drag C to (320, 270), and the stem goes with it. At 12 s, lift
  only A.
- Right answer: A's food stops, and the stem stays under C. README says that no touch changes what
  another finger is doing, and A never touched the animal.
- What it did: in one step the stem leapt back to B, who hadn't moved. C's chamber went from
  (320, 270) to (1153, 448), about 850 pixels, and it didn't come back when C dragged again. The
  leap was seen in Chromium too.

**2. Two other fingers' food can wipe out a visitor's whole tap in a second.**

- Input: from 10 s, hold two fingers on the water, at (800, 450) and (832, 450). At 40 s, choose Sea
  fireflies, and tap once at (1120, 450), which is by a tentacle.
- Right answer: some of the six fireflies stay to be swallowed, or last their forty seconds. README
  says that a crowd's food doesn't push out one visitor's. Full water has to give up some prey, but
  nearly 200 of them were the two fingers' krill.
- What it did: all six vanished, and one second after the tap its card said "It got away." That was
  seen in Chromium too. With five fingers held there, 32 pixels apart, 10 of 134 taps spread evenly
  over the water lost all six early, and 4 of those within three seconds.

**3. Drumming on the stem starves all the big bells, if the taps last as long as real ones.**

- Input: from 20 s, for a minute, three fingers take turns on the neck and the two chambers ahead of
  it. Each taps four times a second, and is down for a tenth of a second, so every touch is a poke.
- Right answer: README says that a crowd that drums on the stem can't starve the colony.
- What it did: all ten big bells ended dark, at the greatest hunger, 1000. Five fingers, spread along
  the stem at about three taps a second each, left eight there. In Chromium, with three fingers taking
  turns on the neck alone, the advice ended as "Its bells have faded."
- The ticket has a poke pinch while it's down, so the owner may prefer to drop README's promise.

### For the owner to decide

- **About half of the pokes at food don't pass it all on.** Of 187 taps of a tenth of a second on a
  chamber that held food, 96 emptied it. The ticket says that all of it goes. This is README's open
  question about clenches, as a visitor who wants to hurry a morsel would meet it.
- **In a well-fed colony, a trip could keep its number for minutes.** With one finger held on the
  water, a morsel stayed in the gut for up to 170 s, and with F pressed three times a second, for
  300 s. Left alone, the longest was 32 s. While three trips last, nobody else gets a card.
- **A window that loses the focus lets go of P's pinch too,** and not just of the touches.

### What else was tried, and held

- Forty minutes of random touches, pokes, drags, cancels, keys and window sizes, on young and
  full-grown colonies, with the proved rules checked at every step. The tally added up, no chamber
  overfilled, and just the held ones were pinched. No morsel jumped, passed a pinch or went against
  its arrowhead, each trip counted its moves, and nothing panicked.
- Two hours left alone, in which no body starved, and twenty minutes each of three ways of feeding.
- In Chromium: P before anything has the focus, a click on a button and then on the tank, a mouse let
  go over a button, a phone both ways up, a window of one pixel, and a touch while the GPU is lost.

The GPU was a software one, and the touches were simulated.

## 2027-01-08, a second review, of 8a6933b

The code is as it was in the review above, so its three bugs still stand. This one looked at the
built page, other sizes of screen, the advice, and longer runs. The tank is 1600 by 900 unless a
size is given.

### Bugs

**1. On some screens the food buttons leap to the other side when someone else touches the glass.**

- Input: in a window of 667 by 375, which is a phone on its side, "Sea fireflies" is at (263, 347).
  At 10 s, put one finger on the water at (333, 187). A fifth of a second later, tap (263, 347) with
  another.
- Right answer: Sea fireflies is chosen, as it is without the first finger. README says that the
  buttons work while others touch the glass.
- What it did: as the first finger's card came up, all three buttons moved 320 pixels to the right.
  The tap fell on the water, dropped krill and started trip 2, and Krill stayed chosen.
- A card moves them at 736 by 414 and 740 by 360 too. On upright tablets of 820 by 1180 and 834 by
  1194, they leap about 450 pixels to the left when the advice turns to "Its bells have faded." To
  see that, press P, and again forty seconds later.
- They stayed put at the other 25 sizes tried, 1600 by 900 and 1080 by 1920 among them. All this was
  in Chromium, and the sizes may differ with other fonts.

### For the owner to decide

- **The advice can say "Plenty for all" while all ten big bells are black.** At 20 s, press P and
  hold a finger on the water at (640, 405). Two minutes later, let go of both. In Chromium it said
  that for over three seconds, and in runs without a page, for eleven with a bell still dark.
- **At a busy tank, few visitors get a card, and they can't read how it ends.** With one tap a
  second at random places, for fifteen minutes on a full-grown colony, 57 of 900 taps got a card. Of
  the 46 that ended, 41 lost their number to the next tap within a second. README's rules allow both.
- **Only the later of two fingers can drag the stem away from the other.** At 10 s, hold it at
  (1347, 250). Rest a second finger at (1407, 503), and drag the first to (320, 270). Its chamber
  stops 760 pixels short, and leaps there in one step when the second lifts. P holds it back too.
- **One pinch can fade the bells on both sides.** At 20 s, hold the stem at (871, 215), where the
  fifth mouth branches off. A minute later all fifteen bells are dark. The tests expect this, but
  README speaks only of the bells beyond.
- **A morsel's number can lie under a card,** which README says overlaps no other words. With a tap
  every five seconds, that was so in 10 of 450 looks at 390 by 844, and in 1 at 1600 by 900. At 844
  by 390, a number touched the title, the key or the advice in 49.

### What else was tried, and held

- Three minutes of four fingers and P in Chromium, with about 300 pokes. At every frame, the tally,
  the advice, and each card's words and count were those of a world that ran without a page.
- 3,000 touches of real lengths, from 0.05 s to 0.3 s, all along the stem. Each took the chamber that
  it landed on. Except at the float's own chamber, its pinch never turned the way that it would squeeze.
- Over 500 single taps on four shapes of screen. One got away, on a wall of three screens, and every
  other trip ended in a meal within 50 s. Feeding both sides of a pinch kept the bells lit.
- Six hours left alone on each of three shapes of screen. The advice said that the bells had faded
  for ten seconds in all at most, and there was never a dark one for more than 18 s on end.
- In Chromium: no words or buttons overlapped at 37 sizes, from 320 by 568 to 5760 by 1080, even with
  the longest sayings and a six-figure tally written into the page. The picture came back after the
  GPU was lost twice. F works with Caps Lock on. The heap stayed near 4 MB through forty minutes of
  taps.

The GPU was a software one, and the touches were simulated.
