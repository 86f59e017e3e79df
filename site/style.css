@import "stet/look";

html, body { margin: 0; height: 100%; overflow: hidden; background: #020616; }
html { font-size: clamp(14px, 0.55vw + 0.9vh, 32px); }
canvas { position: fixed; inset: 0; width: 100%; height: 100%; cursor: pointer; }

/* The browser mustn't take any touch for a scroll or a zoom, since visitors share the screen. */
* { touch-action: none; }

main {
  --faint: #8fb0cf;
  color: #dceeff;
  text-shadow: 0 0 0.3em #020616, 0 0 0.8em #020616;
  -webkit-user-select: none;
  user-select: none;
  -webkit-tap-highlight-color: transparent;
}

main p { margin: 0; }
main > [role="alert"] { position: fixed; inset: 45% 1rem auto; text-align: center; }

/* Touches pass through the words to the tank. */
main > header, main > footer {
  position: fixed;
  inset-inline: 0;
  display: flex;
  flex-wrap: wrap;
  justify-content: space-between;
  gap: 0.6rem 2rem;
  padding: 1.1rem 1.5rem;
  pointer-events: none;
}

main > header { top: 0; align-items: start; }
main > footer { bottom: 0; align-items: end; }

h1 { margin: 0; font: italic 400 1.7rem/1.2 Georgia, "Iowan Old Style", serif; letter-spacing: 0; }
hgroup p, .keys, .tally dt { color: var(--faint); font-size: 0.8rem; }
[role="status"] { font-size: 1.05rem; }

.tag {
  position: fixed;
  display: grid;
  translate: -50% -50%;
  padding: 0.35rem 0.8rem;
  border: 1px solid #8fb0cf55;
  border-radius: 0.6rem;
  background: #051028;
  font-size: 0.85rem;
  line-height: 1.35;
  white-space: nowrap;
  pointer-events: none;
}

.tag span { color: var(--faint); }

/* The tally reads as a sum: swallowed = in the gut + digested. */
.tally { display: flex; gap: 1.8rem; margin: 0; }
.tally div { position: relative; display: flex; flex-direction: column-reverse; align-items: center; }
.tally dd { margin: 0; font-size: 1.4rem; line-height: 1.3; font-variant-numeric: tabular-nums; }
.tally div + div::before { content: "="; position: absolute; top: 0.2rem; left: -1.2rem; color: var(--faint); }
.tally div:last-child::before { content: "+"; }

.segmented { pointer-events: auto; border-radius: 2rem; background: #06122bcc; }
.segmented button { min-height: 2.8rem; padding-inline: 1.1rem; border-radius: 2rem; color: var(--faint); }
.segmented button[aria-pressed="true"] { color: white; background: #16305a; box-shadow: inset 0 0 0 1px var(--food); }
.segmented button::before { content: ""; width: 0.6rem; height: 0.6rem; border-radius: 50%; background: var(--food); box-shadow: 0 0 0.6rem var(--food); }
.food-copepod { --food: #ffc04d; }
.food-krill { --food: #ff5cb4; }
.food-firefly { --food: #57f79a; }

@media (hover: none), (max-width: 40rem) {
  .keys { display: none; }
}

@media (max-width: 40rem) {
  main > header, main > footer { flex-direction: column; align-items: center; text-align: center; }
  [role="status"] { font-size: 0.95rem; text-wrap: balance; }
}
