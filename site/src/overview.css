.overview {
  grid-area: overview;
  position: relative;
  container-type: inline-size;
  height: 1.9rem;
  border-radius: 2px;
  background: linear-gradient(#6f8f80 0 14%, #b9ab8c 28% 89%, #8d6534 89%);
}

canvas, input { position: absolute; inset: 0; width: 100%; height: 100% }

input {
  appearance: none;
  min-height: 0;
  margin: 0;
  padding: 0;
  border: 0;
  border-radius: 0;
  overflow: visible;
  background: none;
  cursor: ew-resize;
}

/* The thumb frames the part that's unrolled. Each browser needs a rule of its own. */
input::-webkit-slider-runnable-track { height: 100%; background: none }
input::-moz-range-track { background: none }

input::-webkit-slider-thumb {
  appearance: none;
  width: var(--window);
  height: 1.9rem;
  margin: 0;
  border: 2px solid var(--silk);
  border-radius: 2px;
  background: #fff6dd38;
  box-shadow: 0 0 0 2px var(--cinnabar);
}

input::-moz-range-thumb {
  box-sizing: border-box;
  width: var(--window);
  height: 1.9rem;
  border: 2px solid var(--silk);
  border-radius: 2px;
  background: #fff6dd38;
  box-shadow: 0 0 0 2px var(--cinnabar);
}
