.corner { position: absolute; top: 0.6rem; right: 0.6rem; display: flex; gap: 0.4rem; }

@container (width < 40rem) or (height < 40rem) or (aspect-ratio < 1) {
  .corner { flex-direction: column; }
  button { width: 2.5rem; height: 2.5rem; padding: 0; }
  span { display: none; }
}
