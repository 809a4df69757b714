/* The card goes beside the person, whose feet are at --x and --y, and stays on the stage. */
aside {
  --width: 18rem;
  --left: calc(var(--x) + 5rem);
  position: absolute;
  left: clamp(0.5rem, var(--left), 100% - var(--width) - 0.5rem);
  top: clamp(0.5rem, var(--y) - 11rem, 100% - 20rem);
  width: var(--width);
  padding: 0.8rem 1rem;
  border: 1px solid #a98f62;
  outline: 1px solid #bf3b2766;
  outline-offset: -6px;
  background: #fbf5e6;
  color: var(--ink);
  box-shadow: 0 6px 24px #3a240f55;
  pointer-events: none;
}

.on-left { --left: calc(var(--x) - 5rem - var(--width)) }

header { display: flex; align-items: center; gap: 0.15rem; margin-right: -0.5rem }
h2 { flex: 1; margin: 0; font-size: 1.35rem; font-weight: 400 }
p { margin: 0; color: #9c2f1e; font-style: italic }
canvas { display: block; width: 100% }
dl { display: block; margin: 0 }
dl > div { display: flex; justify-content: space-between; border-top: 1px solid #2a211b1c }
dt { color: #6f5c44; font-size: inherit; font-weight: 400 }
dd { margin: 0 }
button { flex: none; pointer-events: auto }
.ghost { color: inherit }

@media (max-width: 46rem) {
  aside { --width: 15rem; top: auto; bottom: 0.4rem; left: calc(50% - 7.5rem); font-size: 0.85rem }
  .above { top: 0.4rem; bottom: auto }
  canvas { width: 80%; margin: auto }
}

@media (max-height: 32rem) {
  aside { --width: 14rem; top: 0.3rem; bottom: auto; padding-block: 0.5rem; font-size: 0.8rem }
  h2 { font-size: 1.1rem }
  canvas { width: 70%; margin: auto }
}
