/* The card goes beside the person, whose feet are at --x and --y, and stays on the stage. */
aside {
  --width: 20rem;
  --left: calc(var(--x) + 5rem);
  --top: calc(var(--y) - 11rem);
  position: absolute;
  left: clamp(0.5rem, var(--left), 100% - var(--width) - 0.5rem);
  top: 0;
  translate: 0 clamp(0.5rem, var(--top), 100cqh - 100% - 0.5rem);
  width: var(--width);
  padding: 0.8rem 1rem;
  border: 1px solid #a98f62;
  outline: 1px solid #bf3b2766;
  outline-offset: -6px;
  background: #fbf5e6;
  color: var(--ink);
  box-shadow: 0 6px 24px #3a240f55;
  pointer-events: none;
}

.on-left { --left: calc(var(--x) - 5rem - var(--width)) }

/* A tap that misses the field mustn't fall through to the paper, which would close the card. */
.renaming { pointer-events: auto }

/* Beside a long name there's no room for Rename and Move, so they go under it. */
header { display: flex; align-items: start; gap: 0.15rem; margin-right: -0.5rem }
.title { display: flex; flex: 1; flex-wrap: wrap; min-width: 0; align-items: center; gap: 0.15rem }
.edits { display: flex; gap: 0.3rem }
h2 { flex: auto; min-width: 0; margin: 0; font-size: 1.35rem; font-weight: 400 }

p { margin: 0; color: #9c2f1e; font-style: italic }
canvas { display: block; width: 16rem; margin: auto }
dl { display: block; margin: 0 }
dl > div { display: flex; justify-content: space-between; border-top: 1px solid #2a211b1c }
dt { color: #6f5c44; font-size: inherit; font-weight: 400 }
dd { margin: 0 }
button { flex: none; pointer-events: auto }
.ghost { color: inherit }

@media (max-width: 46rem) {
  aside {
    --width: min(20rem, 100% - 0.6rem);
    --top: 100cqh;
    left: calc(50% - var(--width) / 2);
    font-size: 0.85rem;
  }

  .above { --top: 0rem }
  canvas { width: 10.3rem }
}

@media (max-height: 32rem) {
  aside { --width: min(19rem, 100% - 0.6rem); --top: 0rem; padding-block: 0.5rem; font-size: 0.8rem }
  h2 { font-size: 1.1rem }
  canvas { width: 8.3rem }
}
