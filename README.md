# One Long Stomach

This is an exhibit for an aquarium's touch screen. A siphonophore swims around a deep-sea tank. It's
a chain of specialized bodies that share one branching gut, and only its red mouths can eat. Visitors
drop food, and watch waves of squeezes pass it from chamber to chamber, toward whoever is hungriest.

## Running it

    stet run     # serves the page at http://127.0.0.1:8080, for a browser that has WebGPU
    stet prove   # proves the claims
    stet test    # runs the tests, some of them in Chromium

The tests take about a quarter of an hour, so name a file as you work, as in
`stet test site/src/pokes.tests`.

## A first visit

1. Open the page. The advice at the bottom begins "Tap the water to drop food." Arrowheads on the
   stem point to each chamber's hungrier side, violet walls show strong hunger, and red rays mark
   waves that have met head-on. A small key shows all three.
2. Tap the water in the middle. Six krill scatter, and card 1 says "Swimming to a mouth." The first
   to be swallowed wears the number and leaves a trail. Within about half a minute, the card says
   who ate it. Each body takes the color of its last meal, and the buttons offer three foods.
3. Press P, or hold the bare neck behind the big bells. The advice says "Pinched shut", and food
   queues up behind the pinch. After a minute, all ten big bells are dark.
4. Press P again, or let go. The advice says "Its bells have faded", and over the next half a minute
   they light up one by one.

You can also hold the water to keep feeding, press F to feed a mouth, drag the stem, or tap it to
hurry a morsel along. Several people can do all that at once.

## The rules, and how sure we are

A rule that's **proved** holds for every input, in any call that returns. One that's **only tested**
held in the cases that were tried. No proof covers motion, drawing, the page's handlers, or whether
a touch has landed on the stem and on which chamber. An index or a sum that the compiler can't prove
safe is checked at run time.

### The gut

These are **proved**:

- Every morsel swallowed is in one chamber or has been digested by one body, and neither count goes
  down. Only a mouth swallows, and a body digests only from its own chamber. At each beat, a body
  that has room for a meal, and food in its chamber, eats one morsel.
- A chamber never holds more than three morsels.
- The canal is all one piece. No chamber is ever cut off, and no body is lost or changes its job.
- As a beat begins, each body that has room for a meal calls as loudly as it's hungry, and each
  chamber's signal is the strongest call that reaches it. A call fades with distance, and a pinch
  halves it, even its own body's. Wherever a call is heard, going up the signal leads to a body that
  has room for a meal. The signal stands until the next beat, even if that body eats.
- A morsel moves only by a squeeze, and by one chamber at most in a beat or a step, which is a
  sixtieth of a second. Only a chamber that isn't pinched or clenched squeezes. It tries only for
  its hungrier side, the neighbor whose signal is strongest and stronger than its own, and only if
  that side is open: not pinched, clenched or full.
- Food doesn't lie still when the way is clear. Its chamber tries to squeeze, unless it's pinched or
  clenched, or its body is eating. The way is clear if the hungrier side is open and empty, isn't a
  mouth, and wasn't just squeezed into. Whether a chamber tries at other times is only tested.
- Waves that try for the same chamber meet head-on. They all stall, unless some are already waiting
  from a stall, and then just the one that has waited longest goes. Any other wave gets through, and
  passes on as many morsels as fit.

These are **only tested**:

- Beats come. Mouths send waves even when they're empty, and a chamber stays clenched for a while
  after it squeezes or stalls.
- Waves can't jam for good. One that gives way to a waiting wave just waits, with no red rays.
- Once feeding stops and the stem is let go, every morsel is digested in the end.

### Touches, keys and pinches

These are **proved**:

- A chamber is pinched just when a finger holds it, leaving aside one that grew in that step. Time,
  squeezes and meals never make a pinch or undo one.
- No touch or key changes what another finger is doing. The other keeps its pinch on the same
  chamber, or keeps its kind of food. P counts as a finger, so no touch lets go of its pinch.
- A finger that lifts holds nothing. That its food stops is only tested.

These are **only tested**:

- The stem doesn't stretch. Where pinches pull apart, it stays under the one that began last, of
  those still held, and the others hold from afar. So no touch on the water, landing or lifting,
  changes which it follows. What's proved is that the pinches keep the order in which they began.
- F takes the mouths in turn, and P pinches only the neck, or lets it go.
- A touch that's cancelled lets go of the stem and stops its food. A window that loses the focus
  does that for every touch, and for P.
- The bells beyond a pinch fade and recover, all along a young stem and a full-grown one. "Beyond" is
  the far side from the mouth that last swallowed a visitor's food, or from the fifth until one has.
  Wild food shuns the mouths there, and the others lure more. A visitor's food goes to any mouth, so
  feeding both sides keeps both lit. A pinch just where the last-fed mouth branches off can fade the
  bells on both sides.

### Pokes

A touch or a click that lands on the stem, and lifts within a third of a second by the tank's time,
is a poke. It pinches while it's down.

These are **proved**, and so are the gut's rules and those of trips when there are pokes:

- Such a touch asks for a poke of the chamber that it pinched, and nothing else does. So P never
  pokes, and nor does a touch that's cancelled or loses the focus. Timing the touch, and telling a
  lift from a cancelled touch, are only tested.
- A poke never drops food or starts a trip. That's proved as the finger lands and as it lifts. That
  no food falls from it in between isn't proved.
- A poked chamber squeezes, even if it's empty, just if it isn't pinched or clenched and its
  hungrier side is open. So a poke can't cut a stall short. The chamber passes on as many morsels as
  fit, moves no others, and is left clenched. Otherwise the gut stays as it was.

These are **only tested**:

- The squeeze comes in the step after the lift, and the oldest food goes first. It counts as a
  squeeze of the beat before, so it stays clenched as those do, and runs on as a wave at the next.
- A chamber that can't squeeze only flinches. Its walls narrow for a moment, unless they're narrow
  already, but nothing moves and no wave starts.
- Pokes go in the order that they lifted, and never stall, though their waves may. A chamber that's
  waiting after a stall can be poked once it has relaxed, and that's its turn.
- When a poke has moved food, a beat that's due in that step waits for the next, and so does a poke
  of the chamber that the food went to. Later beats keep their times.
- Pokes themselves can't stop the beat or starve the colony. That's tried for a minute, with taps
  that take no time. But taps that overlap so that the stem is always pinched are a pinch, and can
  starve the bells beyond.

Many pokes only get a flinch. In a colony that's left alone, over a third of the stem's chambers are
clenched at any moment, or point at one that is.

### Food in the water

The water holds 200 prey. Each F counts as a touch here, and wild food doesn't.

This is **proved**:

- New food always goes in. It never takes the place of a prey whose touch has six or fewer in the
  water while another touch has more than six, whether or not that finger is still down. A crowd of
  quick taps may still push out a tap among them.

These are **only tested**:

- Each prey is put down to the right touch. It lasts forty seconds, unless it's swallowed or gives
  way in full water, where the thickest patch goes first of those that aren't spared.
- A crowd's food gets to the mouths.
- A shoal comes by every forty seconds, counted from when the last finger lifted.
- The colony doesn't starve when it's left alone, since a mouth that hears a strong call, and has
  little food near it, lures wild copepods. That's tried for five minutes on a young colony, and for
  seven on a full-grown one, on three shapes of screen.

The bells may still fade when nobody's there, mostly for a few seconds in the first minute, and over
hours a body may reach starvation for a moment. More wild food would make a visitor's matter less.

### Trips and their cards

A touch on the water, or F, starts a trip, which follows one morsel. Together, these rules mean that
its card never lies.

These are **proved**:

- A new trip takes the lowest free number of 1, 2 and 3, or else that of the one that ended earliest,
  if that was at least three seconds ago. Otherwise no trip starts.
- No two trips share a prey or a morsel. A trip's morsel is the first swallowed of its own prey, and
  it never takes another. Until it's eaten, that morsel is in the gut, where its trip has it.
- The count of squeezes begins at 0, and goes up by one in just the steps in which the morsel
  changes chamber.
- A trip ends as eaten just when its morsel leaves the gut, and the body in its last chamber has had
  a meal in that step. It gets away just when none of its prey was swallowed and none is left. There's
  no time limit, so one that's stuck behind P keeps its number, and in a well-fed colony any trip
  can keep it for minutes.
- No touch, key or resizing disturbs a trip that's under way, or ended less than three seconds ago.
  One that has ended goes just eight seconds later, unless a new trip takes its number first.

These are **only tested**:

- A touch on the water does start a trip, and one that finds no number only feeds. Of trips that
  ended in the same step, the lowest number goes first.
- A trip's prey are the six that its touch drops at once, and each swallow is put down to the right
  prey. They're marked until one is swallowed, and that morsel wears the number and leaves a trail.
- The body that ate the morsel then wears the number, or else the jellyfish that this meal let go.
  The card, the trail and the number go together.
- Under way, the card says the first of these that's true: it isn't swallowed yet, its chamber or
  the hungrier side is pinched, its chamber is waiting after a stall, the hungrier side is full, its
  chamber hears no call, or it's heading for the hungriest. A chamber waits after a stall until it
  has squeezed, which may be after the red rays have gone. The words and the count are compared with
  a slow watcher's.
- Following only watches, and changes where no prey or morsel goes. The compiler also holds a trip
  to just reading the water and the gut.

### The words and buttons

These are **proved**:

- The tally's numbers add up.
- The advice is "Pinched shut" just when a chamber is pinched, and otherwise "Its bells have faded"
  just when they average under half their full brightness. It's never "Plenty for all" while a bell
  is dark, which is under a tenth. Brightness here goes by how well fed a bell is, and not by the
  light that's drawn. Finding the bells and taking their average are only tested.

These are **only tested**:

- When none of that rules it out, the advice is "Plenty for all" while the gut holds over two morsels
  to every three chambers. At any other time it's the ordinary advice. What's tried is that a feast
  brings plenty, and that the page shows the advice and the tally.
- In a window of any one size, the food buttons stay in one place, and the words, cards and buttons
  are whole and apart. That's tried in fifty windows, from 320 by 568 up, under each advice, with
  three cards and with none. A morsel's number may pass under a card or other words.
- The buttons work while others touch the glass, touches pass through cards, and no touch scrolls or
  zooms the page.
- The roaming label stays away while any card is up, and keeps off the big bells. That's tried on
  four screens, down to 360 by 640. In a smaller window it may graze them.

### The colony and its picture

These are **only tested**:

- The colony grows from five mouths to eight, and spare food ripens its buds into little jellyfish.
- Unless it's held or was lately dragged, its chambers stay in a window of any shape, though a body's
  tip or a tentacle may cross the edge.
- The picture shows each kind of body, and morsels, prey, squeezes, a poke's wave, stalls, pinches,
  marks and trails. The tests use a software GPU, and the page hasn't been run on a real one.

## The code

It's all in site/src, apart from the styles in site/style.css.

| Part | Files (.stet) |
|-|-|
| The gut's rules, in whole numbers | body, canal, gut, waves, wave_terms, anatomy |
| The tank, its steps and its touches | world, pace, fingers |
| The colony's motion | colony, stem, pose, look, morsels, tentacle, medusa |
| Food in the water | plankton, prey, handful, crowding, wild_food |
| Following a morsel | trip, trips, card |
| Drawing | picture, sea, tube, bodies, figure, signs, trail, marks, glow, shapes |
| The page | app, placard, report, tour |

Tests are filed by subject, whether or not they open the page. Most are beside the file that they
test, and those in pokes, fading, windows and first_visit span several. world.tests has a checksum
of where every prey and morsel goes in five minutes of one visitor's touches and keys.

| The tests' helpers | What they're for |
|-|-|
| tank.tests | It makes, runs, touches and reads a world that has no page. |
| visit.tests | It opens the page beside a twin world, which knows where everything should be. |
| world.tests, gut.tests and handful.tests | Each has a few helpers that make or read its own type. |

The spec functions, the plain numbers in claims, and the tests' slow models (`Watcher`, `Ledger` and
`heard_at`) repeat the code on purpose. They check it by being separate, so don't merge them with it.

The page uses Stet's look and its shortcuts widget. It leaves out tooltips, since the label follows
a body in the canvas and a touch screen has no hover. It leaves out toasts, since its one line of
advice always stays up, and a card keeps changing, goes by the tank's time and lets touches through.
