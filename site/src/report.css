#score { font: bold 4.5rem/1 var(--font-heading); }

dl {
  display: grid;
  grid-template-columns: 1fr auto;
  gap: 0.2rem 1rem;
  padding-block: 0.6rem;
  border-block: 1px dashed #2c201666;
}

dt, dd { margin: 0; color: inherit; }
dd { font-weight: bold; text-align: right; }

@container (width < 40rem) or (aspect-ratio < 1) {
  #score { font-size: 2.5rem; }
  dl { grid-template-columns: 1fr auto 1fr auto; }
}
