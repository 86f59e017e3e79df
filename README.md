# One Long Stomach

A siphonophore swims around a deep-sea tank. It's a chain of specialized bodies that share one
branching gut, and only its red mouths can eat. Waves of squeezes pass glowing morsels from chamber
to chamber, toward whoever is hungriest.

- **Tap or hold the water** to drop food. There are three kinds, and each body takes the color of
  its last meal, so you can see where yours went.
- **Follow your morsel.** It wears a number and leaves a trail, and its card says how it's getting
  on, and who ate it. Three can be followed at once.
- **Tap the stem** to poke it. That chamber squeezes at once, so you can send a ripple toward the
  hungriest, or hurry your morsel along.
- **Hold the stem** to pinch it shut. The bells beyond fade while their share queues up behind your
  finger, and light up one by one when you let go. Several fingers can pinch at once, and drag it.
- **Watch the stem.** Arrowheads point to each chamber's hungrier side, and the walls turn violet
  where the hunger signal is strong. Red rays mark waves that have met head-on and stalled. A small
  key shows all three.
- **Stay a while.** The colony grows from five mouths to eight, and spare food ripens its buds into
  little jellyfish. Left alone, it lives on wild plankton.

On a keyboard, F feeds a mouth, and P pinches the neck or lets it go.

    stet run     # serves the page, for a browser that has WebGPU
    stet prove   # proves the claims
    stet test    # runs the tests, some of them in Chromium

## Its rules

- "Beyond" a pinch is the far side from the mouth that last swallowed a visitor's food, or from the
  fifth until one has. Wild food shuns the mouths there, and the others lure more. A visitor's food
  goes to any mouth, so someone who feeds both sides keeps both lit. A pinch just where the last-fed
  mouth branches off can fade the bells on both sides.
- A wave that has stalled goes first at its next meeting, and the other waits with no red rays, so
  they can't jam for good.
- The stem doesn't stretch. Where pinches pull apart, it stays under the one that began last, of
  those still held. P counts as one. The others hold from afar.
- **No touch on the water, landing or lifting, changes which pinch the stem follows.**
- F takes the mouths in turn, and P pinches only the neck. No touch lets go of P's pinch, but a
  window that loses the focus does, along with every touch.
- The bells may fade when nobody's there, mostly for a few seconds in the first minute. More wild
  food would make a visitor's matter less.
- The advice is the first of these that's true: "Pinched shut" while anything pinches, "Its bells
  have faded" while they average under half their brightness, "Plenty for all" while the gut holds
  over two morsels to every three chambers and no bell is dark, and otherwise the ordinary advice.
  A bell is dark under a tenth of its full brightness. Brightness here is its `vigor`, from 0 to 1.
- In a window of any one size, the food buttons stay in one place, whatever the cards and the advice
  say.
- A shoal comes by every forty seconds, counted from when the last finger lifted.
- Food lasts forty seconds in the water, which holds 200 prey. When it's full, new food takes the
  place of some in the thickest patch. But **a touch with six or fewer in the water never loses one
  while another touch has more than six,** whether or not that finger is still down. Each F counts
  as a touch, and wild food doesn't. So a crowd of quick taps may still push out a tap among them.
- **Rules for crowds don't touch a lone visitor.** With one finger at a time, and water that's never
  full, every prey and morsel keeps to the course that the tests have on record.

### Pokes

- A touch or a click that lands on the stem, and lifts within a third of a second by the tank's
  time, is a poke. It pinches while it's down. P never pokes, and neither does a touch that's
  cancelled, or ends because the window loses the focus.
- When it lifts, the chamber that it landed on squeezes in the next step, a sixtieth of a second,
  even if it's empty. Its food goes the way that its arrowhead points. It counts as a squeeze of the
  beat before, so it stays clenched as those do, and runs on as a wave at the next.
- The gut's rules outrank a poke. Only as much food goes as fits, the oldest first. A chamber doesn't
  squeeze if it's clenched, is still pinched by someone else, or has no hungrier side, or if that
  side is pinched, clenched or full. It then only flinches: its walls narrow for a moment, unless
  they're narrow already, but nothing moves and no wave starts.
- A poke never overrides a clench, so it can't cut a stall short. In a colony that's left alone, over
  a third of the stem's chambers are clenched at any moment, or point at one that is.
- Taps that overlap so that the stem is always pinched are a pinch, and can starve the bells beyond.
- Pokes go in the order that they lifted, and never stall, though their waves may. A chamber that's
  waiting after a stall can be poked once it has relaxed, and that's its turn.
- No morsel moves twice in a step. So when a poke has moved food, a beat that's due in that step
  waits for the next, and so does a poke of the chamber that the food went to. Later beats keep
  their times.
- **A poke never drops food or starts a trip.**

### Trips

- A touch on the water, or F, starts a trip. It takes the lowest free number of 1, 2 and 3, or else
  that of the trip that ended earliest, the lowest in a tie. But a trip keeps its number for at least
  three seconds after its end. A touch or F that finds no number only feeds.
- The six prey that the touch drops at once are marked, until the first to be swallowed becomes the
  trip's morsel. That wears the number, and leaves a trail. Each move that it makes is one squeeze.
- Under way, the card says the first of these that's true: it isn't swallowed yet, its chamber or
  the hungrier side is pinched, its chamber is waiting after a stall, the hungrier side is full, its
  chamber hears no call, or it's heading for the hungriest. A chamber waits after a stall until it
  has squeezed, which may be after the red rays have gone.
- A trip ends when its morsel is digested, or all six prey have vanished, and in no other way. So
  one that's stuck behind P keeps its number, with no time limit, and in a well-fed colony any trip
  can keep its number for minutes.
- The body that ate the morsel wears the number, or else the medusa that this meal let go. Eight
  seconds after the end, the card, the trail and the number go, unless a new trip has replaced it.
- **A card never lies.** Its morsel came from its own touch and is on no other card, its count is
  that morsel's moves, and the body that it names digested it.
- **Following only watches.** It changes where no prey or morsel goes.
- Touches pass through cards, which overlap no other words or buttons, though a morsel's number may
  pass under a card or other words. The roaming label stays away while any card is up, and keeps off
  the big bells.

## What's proved, and what's tested

These are **proved** of the gut (gut.stet and canal.stet):

- Every morsel swallowed is in one chamber or has been digested by one body. Only a mouth swallows,
  and a body digests only from its own chamber.
- A chamber never holds more than three morsels.
- A morsel moves only by a squeeze, out of a chamber that isn't pinched or clenched, and into a
  neighbor that's open: not pinched, clenched or full. That neighbor's hunger signal is stronger than
  the chamber's own, and no other neighbor's is stronger.
- The canal is all one piece. No chamber is ever cut off, and no body is lost or changes its job.
  Time, squeezes and meals never make a pinch or undo one.
- As a beat begins, each body that has room for a meal calls as loudly as it's hungry, and each
  chamber's signal is the strongest call that reaches it. A call fades with distance, and a pinch
  halves it, even its own body's. Wherever a call is heard, going up the signal leads to a body that
  has room for a meal. The signal then stands until the next beat, even if that body eats.

These are **proved** of a whole beat (waves.stet):

- A morsel moves one chamber at most, and never into a pinch or out of one. It leaves the gut only
  as a meal. Each body that has room for a meal, and food in its chamber, eats one morsel.
- A chamber tries to squeeze only into an open neighbor on its hungrier side.
- Food doesn't lie still when the way is clear: its chamber tries to squeeze, unless it's pinched or
  clenched, or its body is eating. The way is clear if the hungrier side is open and empty, isn't a
  mouth, and wasn't just squeezed into. Whether a chamber tries at other times is only tested.
- Waves that try for the same chamber meet head-on. They all stall, unless some are already waiting
  from a stall, and then just the one that has waited longest goes. Any other wave gets through, and
  passes on as many morsels as fit.

These are **proved** of each step that the page takes (world.stet, colony.stet and fingers.stet):

- A chamber is pinched just when a finger holds it, leaving aside one that grew in that step.
- No morsel that was already in the gut jumps a chamber or gets past a pinch, and none is gone unless
  the body in its chamber has eaten. No count of morsels swallowed or digested goes down.
- A finger that lifts holds nothing. That its food stops is only tested.
- No touch or key changes what another finger is doing. What's proved is that the other finger keeps
  its pinch on the same chamber, or keeps its kind of food.
- The fingers stay in the order that they landed, whoever comes or goes, and their pinches are listed
  in that order. That the stem ends up under the last is only tested.
- The tally's numbers add up (report.stet). Showing them is only tested.
- The advice is "Pinched shut" just when a chamber is pinched, and otherwise "Its bells have faded"
  just when their average is under a half. It's never "Plenty for all" while a bell is dark. Finding
  the bells, taking their average, and that a feast does bring "Plenty for all" are only tested.

This is **proved** of the water (plankton.stet):

- New food always goes in, and never takes the place of a prey whose touch has six or fewer there,
  while another touch has more than six. It's only tested that each prey is put down to the right
  touch, that nothing else takes one early, and that the thickest patch gives way otherwise.

These are **proved** of pokes (world.stet, colony.stet and waves.stet). The proofs about the gut, a
step and trips cover pokes too.

- A pinching finger that lifts within a third of a second asks for a poke of the chamber that it
  pinched. Nothing else asks for one. Timing the touch, and telling a lift from a cancelled touch,
  are only tested.
- A poke never drops food or starts a trip. That's proved as the finger lands and as it lifts. That
  no food falls from it in between isn't proved.
- When a poke is carried out, its chamber squeezes just if it isn't pinched or clenched and its
  hungrier side is open. It passes on as many morsels as fit, moves no others, and is left clenched.
  Otherwise the gut stays as it was. It's only tested that the next step carries out the poke that
  was asked for, and that the squeeze runs on as a wave.

These are **proved** of trips (trip.stet, trips.stet and world.stet):

- No two trips share a prey or a morsel. A trip's morsel is the first swallowed of its own prey, and
  it never takes another. That those are the touch's six, and that each swallow is put down to the
  right prey, is only tested.
- Until it's eaten, that morsel is in the gut, where its trip has it. The count begins at 0, and goes
  up by one in just the steps in which the morsel changes chamber.
- A trip ends as eaten just when its morsel leaves the gut, and the body in its last chamber has had
  a meal in that step. It gets away just when none of its prey was swallowed and none is left.
- A new trip takes the lowest free number, or else that of the one that ended earliest, if that was
  at least three seconds ago. That a touch on the water starts one is only tested.
- No touch, key or resizing disturbs a trip that's under way, or ended less than three seconds ago.
  One that has ended goes just eight seconds later, unless a new trip takes its number first.

A trip can only read the plankton and the gut, and the compiler holds it to that.

No proof covers motion, drawing or the page's handlers, or whether a touch has landed on the stem,
and on which chamber. The proofs are about calls that return. An index or a sum that the compiler
can't prove safe is **checked at run time**.

These are **only tested**:

- Beats come. Mouths send waves even when they're empty, and a chamber stays clenched for a while
  after it squeezes or stalls.
- Once feeding stops and the stem is let go, every morsel is digested in the end.
- The bells beyond a pinch fade and recover, all along a young stem and a full-grown one.
- With one finger at a time, every prey and morsel keeps its course. That's a checksum of five
  minutes of taps, holds, drags, pokes and keys.
- Pokes themselves can't stop the beat, or starve the colony. That's tried for a minute, with taps
  that take no time, and so never pinch.
- A chamber that can't squeeze flinches at a poke.
- A crowd's food gets to the mouths.
- The buttons work while others touch the glass, and no touch scrolls or zooms the page.
- A touch that's cancelled, or a window that loses the focus, lets go of the stem and stops the food.
- The colony grows and releases medusae. Unless it's held or was lately dragged, its chambers stay
  in a window of any shape, though a body's tip or a tentacle may cross the edge.
- It doesn't starve when it's left alone, since a mouth that hears a strong call, and has little food
  near it, lures wild copepods. That's tried for five minutes on a young colony, and for seven on a
  full-grown one, on three shapes of screen. Over hours, a body may reach starvation for a
  moment.
- The words and the count that a card shows, which are compared with a slow watcher's, and who wears
  its number.
- The buttons stay in one place, and the words and buttons are whole and apart. That's tried in fifty
  windows, from 320 by 568 up, under each advice, with three cards and with none.
- The label keeps off the big bells on four screens, down to 360 by 640. In a smaller window it may
  graze them.
- What's drawn, and what the placard says. The tests look in the picture for each kind of body, and
  for morsels, prey, squeezes, a poke's wave, stalls, pinches, marks and trails. They use a software
  GPU, and the page hasn't been run on a real one.

## The code

It's all in site/src.

| Part | Files |
|-|-|
| The rules, in whole numbers | body, canal, gut, waves, wave_terms, anatomy |
| Motion | world, pace, colony, stem, pose, look, morsels, tentacle, plankton, prey, handful, crowding, wild_food, medusa, fingers |
| Following a morsel | trip, trips, card |
| Drawing | picture, sea, tube, bodies, figure, signs, trail, marks, glow, shapes |
| The page | app, placard, report, tour |

The page uses Stet's look and its shortcuts widget. It leaves out tooltips, since the label follows
a body in the canvas and a touch screen has no hover, and toasts, since its one line of advice
always stays up, and a card keeps changing, goes by the tank's time and lets touches through.
