.corner { position: absolute; top: 0.6rem; right: 0.6rem; display: flex; gap: 0.4rem; }

@container (width < 40rem) {
  .corner { flex-direction: column; }
  button { width: 2.5rem; height: 2.5rem; padding: 0; }
  span { display: none; }
}
