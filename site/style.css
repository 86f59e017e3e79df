@import "stet/look";

/* The page. */

html, body { margin: 0; height: 100%; overflow: hidden; background: #020616; }
html { font-size: clamp(14px, 0.55vw + 0.9vh, 32px); }
canvas { position: fixed; inset: 0; width: 100%; height: 100%; cursor: pointer; }

/* The browser mustn't take any touch for a scroll or a zoom, since visitors share the screen. */
* { touch-action: none; }

main {
  --faint: #8fb0cf;
  color: #dceeff;
  text-shadow: 0 0 0.3em #020616, 0 0 0.8em #020616;
  -webkit-user-select: none;
  user-select: none;
  -webkit-tap-highlight-color: transparent;
}

main p { margin: 0; }
main > [role="alert"] { position: fixed; inset: 45% 1rem auto; text-align: center; }

/* Touches pass through the words to the tank. */
main > header, main > footer {
  position: fixed;
  inset-inline: 0;
  display: flex;
  flex-wrap: wrap;
  justify-content: space-between;
  --usual-gap: 2rem;
  gap: 0.6rem var(--usual-gap);
  padding: 1.1rem 1.5rem;
  pointer-events: none;
}

/* These classes only name a color, so anything can wear them. */
.food-copepod { --food: #ffc04d; }
.food-krill { --food: #ff5cb4; }
.food-firefly { --food: #57f79a; }
.trip-1 { --trip: #eeff66; }
.trip-2 { --trip: #55fff0; }
.trip-3 { --trip: #ffffff; }

/* The header has the title, the tally and the key. */

main > header { top: 0; align-items: start; }
h1 { margin: 0; font: italic 400 1.7rem/1.2 Georgia, "Iowan Old Style", serif; letter-spacing: 0; }
hgroup p, .tally dt { color: var(--faint); font-size: 0.8rem; }

/* The tally reads as a sum: swallowed = in the gut + digested. */
.tally { display: flex; gap: 1.8rem; margin: 0; }
.tally div { position: relative; display: flex; flex-direction: column-reverse; align-items: center; }
.tally dd { margin: 0; font-size: 1.4rem; line-height: 1.3; font-variant-numeric: tabular-nums; }
.tally div + div::before { content: "="; position: absolute; top: 0.2rem; left: -1.2rem; color: var(--faint); }
.tally div:last-child::before { content: "+"; }

.legend { display: grid; gap: 0.15rem 0.7rem; width: 100%; margin: 0; padding: 0; color: var(--faint); font-size: 0.8rem; }
.legend li { display: flex; align-items: center; gap: 0.3rem; margin: 0; }
.legend svg { width: 1.1rem; fill: none; stroke-width: 1.4; }

/* On a phone the title and the tally share a row, which leaves room for the key above the colony. */
@media (width <= 40rem) {
  main > header { gap: 0.2rem; padding: 0.5rem; }
  hgroup { flex: 1; }
  h1 { font-size: 1.4rem; }
  hgroup p { line-height: 1.2; }
  .tally { gap: 1.2rem; }
  .tally div + div::before { left: -0.9rem; }
  .legend { display: flex; flex-wrap: wrap; justify-content: space-between; }
}

/* The roaming label and the trips' badges move about the tank. */

.tour-label {
  position: fixed;
  display: grid;
  translate: -50% -50%;
  padding: 0.35rem 0.8rem;
  border: 1px solid #8fb0cf55;
  border-radius: 0.6rem;
  background: #051028;
  font-size: 0.85rem;
  line-height: 1.35;
  white-space: nowrap;
  pointer-events: none;
}

.tour-label span { color: var(--faint); }

/* A trip's number has the same look on its badge and on its card. */
.trip-badge, .trips b { width: 1.35em; border-radius: 50%; background: var(--trip); color: #020616; text-align: center; text-shadow: none; }
.trip-badge { position: fixed; translate: -50% -50%; font-size: max(1.35rem, 3.4vmin); line-height: 1.35; pointer-events: none; }

/* The footer has the advice, the cards and the food buttons. This is how they look. */

[role="status"] { font-size: 1.05rem; }
.keys { color: var(--faint); font-size: 0.8rem; }

@media (hover: none), (width <= 40rem) {
  .keys { display: none; }
}

.trips { display: grid; gap: 0.15rem 0.4rem; margin: 0; padding: 0; }

.trips li {
  display: flex;
  flex-wrap: wrap;
  align-items: center;
  align-self: end;
  gap: 0 0.3rem;
  margin: 0;
  border: 1px solid color-mix(in srgb, var(--trip) 55%, transparent);
  border-radius: 0.6rem;
  background: #05102899;
  font-size: 0.8rem;
  line-height: 1.35;
}

.trips strong { color: var(--food); font-weight: normal; }
.trips span { margin-left: auto; color: var(--faint); font-variant-numeric: tabular-nums; }
.trips p { font-size: 0.85rem; }

.segmented { pointer-events: auto; border-radius: 2rem; background: #06122bcc; }
.segmented button { min-height: 2.8rem; padding-inline: 1.1rem; border-radius: 2rem; color: var(--faint); }
.segmented button[aria-pressed="true"] { color: white; background: #16305a; box-shadow: inset 0 0 0 1px var(--food); }
.segmented button::before { content: ""; width: 0.6rem; height: 0.6rem; border-radius: 50%; background: var(--food); box-shadow: 0 0 0.6rem var(--food); }

/* This is where they go. The footer lies along the bottom edge, where the colony's bodies seldom
   come. It grows upward and the buttons come last, so nothing that comes or goes can move them.
   A window is either narrow or wide, and gets just one of these two layouts. */

main > footer { bottom: 0; container-type: inline-size; }

/* Narrow: the cards, the advice and the buttons are stacked, and each card is a strip. */
@media (width <= 40rem) {
  main > footer { flex-direction: column; align-items: center; gap: 0.2rem; padding: 0.5rem; text-align: center; }
  [role="status"] { font-size: 0.95rem; text-wrap: balance; }
  .trips { order: -1; width: 100%; grid-template-columns: 1fr; }
  .trips li { padding: 0.05rem 0.4rem 0.05rem 0.1rem; }
  .trips span { order: 1; }
}

/* Wide: the advice is at the left and the buttons are in the right corner, even when they have a
   row to themselves. Each card keeps its own column, with its saying on a line below its count. */
@media (width > 40rem) {
  main > footer { align-items: end; }
  .segmented { margin-left: auto; }
  .trips { grid-template-columns: repeat(3, minmax(0, 15rem)); }
  .trips li { padding: 0.2rem 0.4rem; }
  .trips p { width: 100%; }
  .trips .trip-1 { grid-column: 1; }
  .trips .trip-2 { grid-column: 2; }
  .trips .trip-3 { grid-column: 3; }

  /* An upright window has room for the cards in a row above the rest. */
  @media (orientation: portrait) {
    .trips { order: -1; width: 100%; }
  }

  /* One on its side has less water below the colony, so the cards share the buttons' row. The advice
     then moves to the row above, unless there's room for all three. */
  @media (orientation: landscape) {
    /* The cards need the width, so this margin cuts the usual gap beside them to half a rem. */
    main > footer { --closer: calc(0.5rem - var(--usual-gap)); }
    .trips { flex: 1; margin-right: var(--closer); }
    .advice:has(+ .trips) { display: flex; flex-wrap: wrap; align-items: baseline; column-gap: 3rem; width: 100%; }

    @container (width >= 85rem) {
      .advice:has(+ .trips) { width: 29rem; margin-right: var(--closer); }
    }
  }

  /* A short one can spare less height. */
  @media (height <= 30rem) {
    main > footer { row-gap: 0.2rem; padding-block: 0.4rem; }
  }
}
