form {
  display: grid;
  grid-template-columns: minmax(0, 1fr) auto auto;
  align-items: center;
  gap: 0.3rem;
  margin: 0.4rem 0;
}

/* With any smaller text, an iPhone zooms in on the field. */
input { width: 100%; min-width: 0; font-size: 1rem }
button { align-self: center }
p { grid-column: 1 / -1; margin: 0; font-weight: 700; line-height: 1.25 }
