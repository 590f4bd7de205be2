@import "stet/look";

@palette { color: #e3a646; gray: warm }

:root {
  --font-heading: "Iowan Old Style", "Palatino Linotype", Georgia, "Liberation Serif", serif;
}

main {
  display: grid;
  grid-template-columns: 1fr min(23rem, 57%);
  height: 100dvh;
}

/* The panel is just as tall as its tools, but leaves the door half of a short window. */
@media (max-width: 860px) and (orientation: portrait) {
  main { grid-template: 1fr min(50%, 18.25rem) / 1fr; }
}

/* A stage that's small or tall shows the scene in close-up. The buttons then have a gutter down its
   right side, and the door stays in the room that's left. One of the scene's units is as large as
   lets 400 by 750 of them fit there, which is the doorway from its casing down to the cat.

   The doorway and the bench span the units from 90 to 960. They're centered in the room, and if
   it's too narrow for both, the scene's left edge moves to show the one that has the door. */
.stage > * {
  --gutter: 3.1rem;
  --room: calc(100cqw - var(--gutter));
  --unit: min(var(--room) / 400, 100cqh / 750);
  --centered: calc(var(--room) / 2 - 525 * var(--unit));
  --at-frame: max(var(--centered), -90 * var(--unit));
  --at-bench: min(var(--centered), var(--room) - 960 * var(--unit));
}

/* Each house has its own wallpaper, and each band its own lights. */
.house-alder { --wall: #2f5a55; --glow: #ff5fa8; }
.house-mill { --wall: #5c5528; --glow: #55f0a0; }
.house-harbor { --wall: #2f4c70; --glow: #4fe3ff; }
.house-foundry { --wall: #65372f; --glow: #a98bff; }
.house-chapel { --wall: #43385c; --glow: #ff6a4d; }

@media (prefers-reduced-motion: reduce) {
  main * { animation: none !important; transition: none !important; }
}

/* The chalk's colors are shared by the door and the key beside it. */
.clean, .rub { color: #f7f3ea; }
.bind { color: #ffd84d; }
.jam { color: #ff9c94; }

/* A sheet of paper, propped on the stand beside the door. */
.paper-note {
  position: absolute;
  top: 58%;
  right: 5%;
  display: grid;
  gap: 0.8em;
  width: min(22rem, 46%);
  max-height: 82%;
  padding: 1.5em;
  overflow-y: auto;
  translate: 0 -50%;
  rotate: 1.2deg;
  border-radius: 2px;
  outline: none;
  background: #f6edd8;
  color: #2c2016;
  font-size: 1rem;
  box-shadow: 0 10px 30px #000a;
  animation: appear 0.5s;
}

.paper-note > * { margin: 0; }
.paper-note h2 { font: bold 1.7em/1.1 var(--font-heading); }
.paper-note .link { justify-self: center; }

@container (width < 40rem) or (height < 40rem) or (aspect-ratio < 1) {
  .paper-note {
    inset: auto calc(var(--gutter) + 0.4rem) 0.4rem auto;
    gap: 0.5em;
    width: min(22rem, var(--room) - 0.8rem);
    max-height: calc(100% - 0.8rem);
    padding: 0.8em;
    translate: none;
    rotate: none;
    font-size: 0.85rem;
    line-height: 1.3;
  }

  .paper-note h2 { font-size: 1.4em; }

  /* It leaves the floor to the notice of a lost save, which shows at the same time. */
  .stage:has(.lost-save) .paper-note { bottom: 1.4rem; max-height: calc(100% - 1.8rem); }
}

dialog ol li + li { margin-top: 0.4rem; }

@keyframes appear {
  from { opacity: 0; }
}
