.stage {
  container-type: size;
  position: relative;
  overflow: clip;
}

/* The whole scene is centered in the stage, and its wall and floor spill over to fill the rest. */
#scene {
  position: absolute;
  top: 50%;
  left: 50%;
  width: min(100cqw, 125cqh);
  max-width: none;
  translate: -50% -50%;
  overflow: visible;
  outline: none;
  touch-action: none;
  user-select: none;
}

.stage:has(#scene:focus-visible)::after {
  content: "";
  position: absolute;
  inset: 0;
  border: 2px solid var(--primary);
  pointer-events: none;
}

/* The band stays lit until the door has been carried back in front of it. */
.downstairs { visibility: hidden; opacity: 0; transition: opacity 0.15s 0.35s, visibility 0s 0.5s; }
.downstairs.is-seen { visibility: visible; opacity: 1; transition: none; }

.door {
  filter: drop-shadow(7px 6px 5px #000a);
  transition: translate 0.45s ease-in-out, filter 0.2s 0.4s;
}

.door.is-shut { filter: drop-shadow(0 0 0 #0000); }

.notice {
  position: absolute;
  inset: auto 1rem 0.75rem;
  width: fit-content;
  margin-inline: auto;
  padding: 0.4rem 0.9rem;
  border-radius: 1rem;
  background: #fff4d8;
  color: #2c170b;
  pointer-events: none;
}

/* Nothing that the player did brought this one up, so it has to catch the eye. */
.notice.lost-save { background: #ffd84d; }

/* How far the close-up has followed the door to the bench, from 0 to 1. Only this is animated, so
   that the scene is in its place at once when the window changes. */
@property --carried { syntax: "<number>"; inherits: false; initial-value: 0; }

/* The close-up, whose measurements are in style.css. */
@container (width < 40rem) or (height < 40rem) or (aspect-ratio < 1) {
  #scene {
    left: 0;
    width: calc(1000 * var(--unit));
    translate: calc(var(--at-frame) * (1 - var(--carried)) + var(--at-bench) * var(--carried)) calc(-415 * var(--unit));
    transition: --carried 0.45s ease-in-out;
  }

  #scene.at-bench { --carried: 1; }

  /* It has to fit on the floor, below the door. */
  .notice { inset: auto 0.4rem 2px; padding: 1px 0.7rem; font-size: 0.75rem; line-height: 1.15; }
}
