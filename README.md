# One Long Stomach

A siphonophore swims around a deep-sea tank. It's a chain of specialized bodies that share one
branching gut, and only its red mouths can eat. Waves of squeezes pass glowing morsels from chamber
to chamber, toward whoever is hungriest.

- **Tap or hold the water** to drop food. There are three kinds, and each body takes the color of
  its last meal, so you can see where yours went.
- **Hold the stem** to pinch it shut. The bells beyond fade while their share queues up behind your
  finger, and light up one by one when you let go. You can drag it too, with several fingers at once.
- **Watch the stem.** Arrowheads point to each chamber's hungrier side, and the walls turn violet
  where the hunger signal is strong. Red rays mark waves that have met head-on and stalled.
- **Stay a while.** The colony grows from five mouths to eight, and spare food ripens its buds into
  little jellyfish. Left alone, it lives on wild plankton.

On a keyboard, F feeds a mouth, and P pinches the neck or lets it go.

    stet run     # serves the page, for a browser that has WebGPU
    stet prove   # proves the claims
    stet test    # runs the tests, some of them in Chromium

## Its rules

These are **proved** of the gut (gut.stet and canal.stet):

- Every morsel swallowed is in one chamber or has been digested by one body. Only a mouth swallows,
  and a body digests only from its own chamber.
- A chamber never holds more than three morsels.
- A morsel moves only by a squeeze, out of a chamber that isn't pinched or clenched, and into a
  neighbor that's open: not pinched, clenched or full. That neighbor's hunger signal is stronger than
  the chamber's own, and no other neighbor's is stronger.
- The canal is all one piece. No chamber is ever cut off, and no body is lost or changes its job.
  Time, squeezes and meals never make a pinch or undo one.
- As a beat begins, each body that has room for a meal calls as loudly as it's hungry, and each
  chamber's signal is the strongest call that reaches it. A call fades with distance, and a pinch
  halves it. Wherever a call is heard, going up the signal leads to a body that has room for a meal.
  The signal then stands until the next beat, even if that body eats.

These are **proved** of a whole beat (waves.stet):

- A morsel moves one chamber at most, and never into a pinch or out of one. It leaves the gut only
  as a meal.
- A chamber tries to squeeze only into an open neighbor on its hungrier side. One that isn't shut,
  and has food that it isn't eating, does try, if that side is open and empty, isn't a mouth, and
  wasn't just squeezed into. When it tries in other cases is only tested.
- Waves that try for the same chamber meet head-on. They all stall, unless some are already waiting
  from a stall, and then just the one that has waited longest goes. Any other wave gets through, and
  passes on as many morsels as fit.

These are **proved** of each step that the page takes (world.stet, colony.stet and fingers.stet):

- The chambers that are pinched are just those that fingers hold, and no morsel jumps a chamber or
  gets past one of them. Finding the chamber under a finger is only tested.
- A finger that lifts holds nothing, and the others keep their hold. That its food stops is only
  tested.
- The tally's numbers add up (report.stet). Showing them is only tested.

The proofs are about calls that return. An index or a sum that the compiler can't prove safe is
**checked at run time**. No proof covers motion, drawing or the page's handlers.

These are **only tested**:

- Beats come, and hungry bodies eat at each. Mouths send waves even when they're empty, and a
  chamber stays clenched for a while after it squeezes or stalls.
- Once feeding stops and the stem is let go, every morsel is digested in the end.
- The bells beyond a pinch fade and recover, in a young colony and in a full-grown one.
- A touch that's cancelled, or a window that loses the focus, lets go of the stem and stops the food.
- The colony stays in the tank, grows and releases medusae.
- It doesn't starve when it's left alone, since a mouth that hears a strong call, and has little food
  near it, lures wild copepods. That's tried for five minutes on a young colony, and for seven on a
  full-grown one, on three shapes of screen. The bells do dim now and then, most of all in the first
  minute.
- What's drawn, and what the placard says. The tests look in the picture for each kind of body, and
  for morsels, prey, squeezes, stalls and pinches. They use a software GPU, and the page hasn't been
  run on a real one.

## The code

It's all in site/src.

| Part | Files |
|-|-|
| The rules, in whole numbers | body, canal, gut, waves, wave_terms, anatomy |
| Motion | world, colony, stem, pose, look, morsels, tentacle, plankton, medusa, fingers |
| Drawing | picture, sea, tube, bodies, figure, signs, marks, glow, shapes |
| The page | app, placard, report, tour |

The page uses Stet's look and its shortcuts widget. It leaves out tooltips, since the label follows
a body in the canvas and a touch screen has no hover, and toasts, since its one line of advice
always stays up.
