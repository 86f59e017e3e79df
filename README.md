# One Long Stomach

A siphonophore swims around a deep-sea tank. It's a chain of specialized bodies that share one
branching gut, and only its red mouths can eat. Waves of squeezes pass glowing morsels from chamber
to chamber, toward whoever is hungriest.

- **Tap or hold the water** to drop food. There are three kinds, and each body takes the color of
  its last meal, so you can see where yours went.
- **Hold the stem** to pinch it shut. The bells beyond fade while their share queues up behind your
  finger, and light up one by one when you let go. You can drag it too, with several fingers at once.
- **Watch the stem.** Arrowheads point to each chamber's hungrier side, and the walls turn violet
  where the hunger signal is strong. Red rays mark waves that have met head-on and stalled.
- **Stay a while.** The colony grows from five mouths to eight, and spare food ripens its buds into
  little jellyfish. Left alone, it lives on wild plankton.

On a keyboard, F feeds a mouth, and P pinches the neck or lets it go.

    stet run     # serves the page, for a browser that has WebGPU
    stet prove   # proves the claims
    stet test    # runs the tests, some of them in Chromium

## Its rules

These are **proved**, of every change that can be made to the gut (gut.stet and canal.stet):

- Every morsel swallowed is in one chamber or has been digested by one body. Only a mouth swallows,
  and a body digests only from its own chamber.
- A chamber never holds more than three morsels.
- A morsel moves only by a squeeze, into a neighbor that's open: not pinched, clenched or full. That
  neighbor's hunger signal is stronger than the chamber's own, and no other neighbor's is stronger.
- If a chamber that isn't shut is told to squeeze, and its hungrier side is open, it passes on as
  many morsels as fit.
- No squeeze moves a morsel into a pinched chamber, or out of one.

These are **only tested**:

- The signal is the strongest call that reaches a chamber. It fades with distance, and a pinch
  halves it.
- Squeezes come in waves, which carry a morsel one chamber at each beat. Waves that meet head-on
  stall, and then take turns.
- Once feeding stops and the stem is let go, every morsel is digested in the end.
- A finger pinches the chamber under it, and the bells beyond fade and recover.
- The colony stays in the tank, grows, releases medusae, and doesn't starve when it's left alone.
- What's drawn, and what the placard says. The tests look in the picture for each kind of body, and
  for morsels, prey, squeezes, stalls and pinches. They use a software GPU, and the page hasn't been
  run on a real one.

## The code

It's all in site/src.

| Part | Files |
|-|-|
| The rules, in whole numbers | body, canal, gut, waves, anatomy |
| Motion | world, colony, stem, pose, look, morsels, tentacle, plankton, medusa, fingers |
| Drawing | picture, sea, tube, bodies, figure, signs, marks, glow, shapes |
| The page | app, placard, report, tour |

The page uses Stet's look and its shortcuts widget. It leaves out tooltips, since the label follows
a body in the canvas and a touch screen has no hover, and toasts, since its one line of advice
always stays up.
