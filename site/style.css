@import "stet/look";

html, body { margin: 0; height: 100%; overflow: hidden; background: #020616; }
html { font-size: clamp(14px, 0.55vw + 0.9vh, 32px); }
canvas { position: fixed; inset: 0; width: 100%; height: 100%; cursor: pointer; }

/* The browser mustn't take any touch for a scroll or a zoom, since visitors share the screen. */
* { touch-action: none; }

main {
  --faint: #8fb0cf;
  color: #dceeff;
  text-shadow: 0 0 0.3em #020616, 0 0 0.8em #020616;
  -webkit-user-select: none;
  user-select: none;
  -webkit-tap-highlight-color: transparent;
}

main p { margin: 0; }
main > [role="alert"] { position: fixed; inset: 45% 1rem auto; text-align: center; }

/* Touches pass through the words to the tank. */
main > header, main > footer {
  position: fixed;
  inset-inline: 0;
  display: flex;
  flex-wrap: wrap;
  justify-content: space-between;
  gap: 0.6rem 2rem;
  padding: 1.1rem 1.5rem;
  pointer-events: none;
}

main > header { top: 0; align-items: start; }
main > footer { bottom: 0; align-items: end; container-type: inline-size; }

h1 { margin: 0; font: italic 400 1.7rem/1.2 Georgia, "Iowan Old Style", serif; letter-spacing: 0; }
hgroup p, .keys, .tally dt { color: var(--faint); font-size: 0.8rem; }
[role="status"] { font-size: 1.05rem; }

.tour-label {
  position: fixed;
  display: grid;
  translate: -50% -50%;
  padding: 0.35rem 0.8rem;
  border: 1px solid #8fb0cf55;
  border-radius: 0.6rem;
  background: #051028;
  font-size: 0.85rem;
  line-height: 1.35;
  white-space: nowrap;
  pointer-events: none;
}

.tour-label span { color: var(--faint); }

.legend { display: grid; gap: 0.15rem 0.7rem; width: 100%; margin: 0; padding: 0; color: var(--faint); font-size: 0.8rem; }
.legend li { display: flex; align-items: center; gap: 0.3rem; margin: 0; }
.legend svg { width: 1.1rem; fill: none; stroke-width: 1.4; }

/* The cards lie along the bottom edge, where the colony's bodies seldom come. */
.trips {
  order: -1;
  display: grid;
  grid-template-columns: repeat(3, minmax(0, 15rem));
  gap: 0.15rem 0.4rem;
  width: 100%;
  margin: 0;
  padding: 0;
}

.trips li {
  display: flex;
  flex-wrap: wrap;
  align-items: center;
  align-self: end;
  gap: 0 0.3rem;
  margin: 0;
  padding: 0.2rem 0.4rem;
  border: 1px solid color-mix(in srgb, var(--trip) 55%, transparent);
  border-radius: 0.6rem;
  background: #05102899;
  font-size: 0.8rem;
  line-height: 1.35;
}

.trips b, .trip-badge { width: 1.35em; border-radius: 50%; background: var(--trip); color: #020616; text-align: center; text-shadow: none; }
.trip-badge { position: fixed; translate: -50% -50%; font-size: max(1.35rem, 3.4vmin); line-height: 1.35; pointer-events: none; }
.trips strong { color: var(--food); font-weight: normal; }
.trips span { margin-left: auto; color: var(--faint); font-variant-numeric: tabular-nums; }
.trips p { width: 100%; font-size: 0.85rem; }
.trip-1 { --trip: #eeff66; grid-column: 1; }
.trip-2 { --trip: #55fff0; grid-column: 2; }
.trip-3 { --trip: #ffffff; grid-column: 3; }

/* A wide window has less water below the colony, so there they share the buttons' row. The advice
   moves up, unless there's room for it too. */
@media (orientation: landscape) and (width > 40rem) {
  footer > :has(+ .trips) { width: 100%; display: flex; flex-wrap: wrap; align-items: baseline; column-gap: 3rem; }
  .trips { order: 0; flex: 1; margin-right: -1.5rem; }

  @container (min-width: 85rem) {
    footer > :has(+ .trips) { width: 29rem; margin-right: -1.5rem; }
  }
}

/* The tally reads as a sum: swallowed = in the gut + digested. */
.tally { display: flex; gap: 1.8rem; margin: 0; }
.tally div { position: relative; display: flex; flex-direction: column-reverse; align-items: center; }
.tally dd { margin: 0; font-size: 1.4rem; line-height: 1.3; font-variant-numeric: tabular-nums; }
.tally div + div::before { content: "="; position: absolute; top: 0.2rem; left: -1.2rem; color: var(--faint); }
.tally div:last-child::before { content: "+"; }

/* The buttons end the footer's last row, and keep to its corner even when they have it to themselves. */
.segmented { margin-left: auto; pointer-events: auto; border-radius: 2rem; background: #06122bcc; }
.segmented button { min-height: 2.8rem; padding-inline: 1.1rem; border-radius: 2rem; color: var(--faint); }
.segmented button[aria-pressed="true"] { color: white; background: #16305a; box-shadow: inset 0 0 0 1px var(--food); }
.segmented button::before { content: ""; width: 0.6rem; height: 0.6rem; border-radius: 50%; background: var(--food); box-shadow: 0 0 0.6rem var(--food); }
.food-copepod { --food: #ffc04d; }
.food-krill { --food: #ff5cb4; }
.food-firefly { --food: #57f79a; }

@media (max-height: 30rem) {
  main > footer { row-gap: 0.2rem; padding-block: 0.4rem; }
}

@media (hover: none), (max-width: 40rem) {
  .keys { display: none; }
}

@media (max-width: 40rem) {
  main > header, main > footer { gap: 0.2rem; padding: 0.5rem; }
  main > footer { flex-direction: column; align-items: center; text-align: center; }
  .segmented { margin-left: 0; }

  /* The title and the tally share a row, which leaves room for the key above the colony. */
  hgroup { flex: 1; }
  h1 { font-size: 1.4rem; }
  hgroup p { line-height: 1.2; }
  .tally { gap: 1.2rem; }
  .tally div + div::before { left: -0.9rem; }
  .legend { display: flex; flex-wrap: wrap; justify-content: space-between; }
  [role="status"] { font-size: 0.95rem; text-wrap: balance; }
  .trips { grid-template-columns: 1fr; }
  .trips li { grid-column: 1; padding: 0.05rem 0.4rem 0.05rem 0.1rem; }
  .trips span { order: 1; }
  .trips p { width: auto; }
}
