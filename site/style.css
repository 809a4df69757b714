@import "stet/look";

@palette { color: #bf3b27; gray: warm }

:root {
  --font-sans: "Iowan Old Style", "Palatino Linotype", Palatino, Georgia, "Liberation Serif", serif;
  --font-heading: var(--font-sans);
  --font-size: 1rem;
  --radius: 4px;
  --silk: #efe2c4;
  --faded: #b9a888;
  --ink: #2a211b;
  --cinnabar: #bf3b27;
  --lacquer: #1d1714;
}

body { background: var(--lacquer) }

main {
  display: grid;
  grid-template: auto minmax(14rem, 1fr) auto / minmax(0, 1fr);
  gap: 0.9rem;
  height: 100dvh;
  padding: 0.7rem 1rem;
  color: var(--silk);
}

main > header {
  display: flex;
  flex-wrap: wrap;
  align-items: center;
  justify-content: space-between;
  gap: 0.4rem 1rem;
}

h1 {
  display: flex;
  align-items: center;
  gap: 0.7rem;
  margin: 0;
  font-size: 1.55rem;
  font-weight: 400;
  letter-spacing: 0.03em;
}

/* The painting is mounted on brocade, between two wooden rollers. */
.mount {
  position: relative;
  display: grid;
  container-type: size;
  padding: 10px 18px;
  background: repeating-linear-gradient(45deg, #ffffff12 0 1px, transparent 1px 6px),
    repeating-linear-gradient(-45deg, #ffffff12 0 1px, transparent 1px 6px), #3c5a55;
}

.mount::before, .mount::after {
  content: "";
  position: absolute;
  inset-block: -7px;
  width: 18px;
  border-radius: 5px;
  background: linear-gradient(90deg, #2e1810, #8a4f2d 35%, #5c2f1a 65%, #24120b);
  box-shadow: 0 0 12px #000a;
  z-index: 1;
}

.mount::before { left: 0 }
.mount::after { right: 0 }

/* The stage is never longer than the whole paper, whose proportions are --paper-ratio. */
.stage {
  position: relative;
  justify-self: center;
  width: min(100%, var(--paper-ratio) * 100cqh);
  overflow: hidden;
  background: var(--silk);
}

.stage > canvas { position: absolute; inset: 0; width: 100%; height: 100% }
#life { cursor: grab; touch-action: none; user-select: none }
#life:active { cursor: grabbing }
#life.aiming { cursor: crosshair }

/* Cancel is up in the sky, where it covers no place that anyone could stand. */
.stage > button { position: absolute; top: 0.5rem; right: 0.5rem }

main > footer {
  display: grid;
  grid-template: "mud overview census" / 31rem 1fr 15.5rem;
  align-items: center;
  gap: 0.4rem 1.5rem;
  font-variant-numeric: lining-nums tabular-nums;
}

#mud { grid-area: mud; margin: 0; color: var(--faded) }
#mud b { color: var(--silk); font-weight: 400 }
#census { grid-area: census; justify-self: end; font-size: 1.1rem; white-space: nowrap }

.gauge {
  display: inline-flex;
  width: 4rem;
  height: 0.55rem;
  margin-right: 0.6rem;
  overflow: hidden;
  border: 1px solid #7d6a4e;
  border-radius: 1rem;
}

.gauge > span { background: #c99a52 }

.tools { display: flex; align-items: center; gap: 0.15rem }
.tools .icon { color: inherit }
.tools .primary { margin-right: 0.4rem }

#advice {
  position: absolute;
  inset: auto 0.5rem 2.2%;
  width: fit-content;
  max-width: calc(100% - 1rem);
  margin: 0 auto;
  padding: 0.3rem 1.1rem;
  overflow: clip;
  border-radius: 2px;
  background: #38220fc4;
  color: #fbf1d8;
  font-size: 1.1rem;
  font-style: italic;
  line-height: 1.25;
  text-align: center;
  pointer-events: none;
}

dialog.light { background: #fbf5e6; color: var(--ink) }
dialog.light h2 { margin: 0; font-size: 1.5rem; font-weight: 400 }
.register > header { display: flex; align-items: center; justify-content: space-between }
.register [role="tree"] { max-height: calc(100dvh - 11rem) }

/* If a row is too narrow, the words about someone give way before their name does. */
.register .tree-label { flex: 0 1 auto }
.register .tree-detail { flex: 1 1 0; max-width: none; text-align: end }

/* A name's accents can use the whole height of its row. */
.register .tree-label { margin-block: -0.25rem; padding-block: 0.25rem }

.help { width: min(38rem, 100vw - 2rem); max-width: none }
dialog.help h2 { margin-bottom: 0.9rem; outline: none }
.help li + li { margin-top: 0.3rem }

@media (max-width: 62rem) {
  main > footer { grid-template: "overview census" "mud mud" / 1fr 15.5rem; gap: 0.1rem 0.8rem }

  /* The buttons keep their words for screen readers. */
  .tools span { position: absolute; width: 1px; height: 1px; overflow: hidden; clip-path: inset(50%) }
}

@media (max-width: 46rem), (max-height: 32rem) {
  main { gap: 0.7rem; padding: 0.4rem }
  h1 { font-size: 1.2rem }
  h1 img { width: 1.5rem; height: 1.5rem }
  .mount { padding: 5px 9px }
  .mount::before, .mount::after { width: 9px; inset-block: -4px }
  #advice { padding: 0.2rem 0.7rem; font-size: 0.9rem }
  #census { padding-inline: 0.3rem; font-size: 0.9rem }
  #mud { font-size: 0.75rem; white-space: nowrap }
  .gauge { display: none }
}

@media (max-width: 46rem) {
  main > header { justify-content: center }
  main > footer { grid-template-columns: 1fr 11.8rem }
  #mud { text-align: center }
  .stage:has(aside) #advice { opacity: 0 }
}

/* On a phone, the icons share whatever the first button leaves of the row. */
@media (max-width: 28rem) {
  .tools { width: 100%; gap: 0 }
  .tools .ghost { flex: 1; min-width: 0; padding-inline: 0 }
}

@media (min-width: 46rem) and (max-height: 32rem) {
  main > footer { grid-template: "mud overview census" / 21rem 1fr 11.8rem }
}
