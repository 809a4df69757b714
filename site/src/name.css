/* Only a box of its own keeps in every mark of direction, and cuts off a pile of accents. It clips a
   little outside itself, to leave room for ordinary accents and italics. */
bdi {
  display: inline-block;
  max-width: 100%;
  overflow: clip;
  overflow-clip-margin: 0.35em;
  overflow-wrap: anywhere;
}
