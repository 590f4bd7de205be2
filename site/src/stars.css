.stars { display: inline-flex; flex: none; gap: 0.1em; }
.stars > span { display: flex; opacity: 0.45; }
.stars > .is-earned { opacity: 1; color: light-dark(#8a5a00, #f0b429); }
.is-earned :global(svg) { fill: #f0b429; }
