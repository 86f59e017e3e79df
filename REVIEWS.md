# Reviews

## 2027-01-08, of 028b912

The tank is 1600 by 900, places are in pixels, and times count from when the colony appears.

### Bugs, worst first

**1. When one visitor lifts a finger from the water, the colony is snatched from another.**

- Input: at 10 s, put finger A on the water at (48, 700), then B on the neck at (1407, 503), and
  then C on the stem at (1399, 301). Drag C to (320, 270), and the stem goes with it. At 12 s, lift
  only A.
- Right answer: A's food stops, and the stem stays under C. README says that no touch changes what
  another finger is doing, and A never touched the animal.
- What it did: in one step the stem leapt back to B, who hadn't moved. C's chamber went from
  (320, 270) to (1153, 448), about 850 pixels, and it didn't come back when C dragged again. The
  leap was seen in Chromium too.

**2. Two other fingers' food can wipe out a visitor's whole tap in a second.**

- Input: from 10 s, hold two fingers on the water, at (800, 450) and (832, 450). At 40 s, choose Sea
  fireflies, and tap once at (1120, 450), which is by a tentacle.
- Right answer: some of the six fireflies stay to be swallowed, or last their forty seconds. README
  says that a crowd's food doesn't push out one visitor's. Full water has to give up some prey, but
  nearly 200 of them were the two fingers' krill.
- What it did: all six vanished, and one second after the tap its card said "It got away." That was
  seen in Chromium too. With five fingers held there, 32 pixels apart, 10 of 134 taps spread evenly
  over the water lost all six early, and 4 of those within three seconds.

**3. Drumming on the stem starves all the big bells, if the taps last as long as real ones.**

- Input: from 20 s, for a minute, three fingers take turns on the neck and the two chambers ahead of
  it. Each taps four times a second, and is down for a tenth of a second, so every touch is a poke.
- Right answer: README says that a crowd that drums on the stem can't starve the colony.
- What it did: all ten big bells ended dark, at the greatest hunger, 1000. Five fingers, spread along
  the stem at about three taps a second each, left eight there. In Chromium, with three fingers taking
  turns on the neck alone, the advice ended as "Its bells have faded."
- The ticket has a poke pinch while it's down, so the owner may prefer to drop README's promise.

### For the owner to decide

- **About half of the pokes at food don't pass it all on.** Of 187 taps of a tenth of a second on a
  chamber that held food, 96 emptied it. The ticket says that all of it goes. This is README's open
  question about clenches, as a visitor who wants to hurry a morsel would meet it.
- **In a well-fed colony, a trip could keep its number for minutes.** With one finger held on the
  water, a morsel stayed in the gut for up to 170 s, and with F pressed three times a second, for
  300 s. Left alone, the longest was 32 s. While three trips last, nobody else gets a card.
- **A window that loses the focus lets go of P's pinch too,** and not just of the touches.

### What else was tried, and held

- Forty minutes of random touches, pokes, drags, cancels, keys and window sizes, on young and
  full-grown colonies, with the proved rules checked at every step. The tally added up, no chamber
  overfilled, and just the held ones were pinched. No morsel jumped, passed a pinch or went against
  its arrowhead, each trip counted its moves, and nothing panicked.
- Two hours left alone, in which no body starved, and twenty minutes each of three ways of feeding.
- In Chromium: P before anything has the focus, a click on a button and then on the tank, a mouse let
  go over a button, a phone both ways up, a window of one pixel, and a touch while the GPU is lost.

The GPU was a software one, and the touches were simulated.
