@import "stet/look";

@palette { color: #e3a646; gray: warm }

:root {
  --font-heading: "Iowan Old Style", "Palatino Linotype", Georgia, "Liberation Serif", serif;
}

main {
  display: grid;
  grid-template-columns: 1fr 23rem;
  height: 100dvh;
}

@media (max-width: 860px) and (orientation: portrait) {
  main { grid-template: 58fr 42fr / 1fr; }
}

/* Each house has its own wallpaper, and each band its own lights. */
.house-alder { --wall: #2f5a55; --glow: #ff5fa8; }
.house-mill { --wall: #5c5528; --glow: #55f0a0; }
.house-harbor { --wall: #2f4c70; --glow: #4fe3ff; }
.house-foundry { --wall: #65372f; --glow: #a98bff; }
.house-chapel { --wall: #43385c; --glow: #ff6a4d; }

@media (prefers-reduced-motion: reduce) {
  main * { animation: none !important; transition: none !important; }
}

/* The chalk's colors are shared by the door and the key beside it. */
.clean, .rub { color: #f7f3ea; }
.bind { color: #ffd84d; }
.jam { color: #ff9c94; }
