.stage {
  container-type: size;
  position: relative;
  overflow: hidden;
}

/* The whole scene is centered in the stage, and its wall and floor spill over to fill the rest. */
#scene {
  --width: min(100cqw, 125cqh);
  position: absolute;
  top: 50%;
  left: 50%;
  width: var(--width);
  max-width: none;
  translate: -50% -50%;
  overflow: visible;
  outline: none;
  touch-action: none;
  user-select: none;
  transition: translate 0.45s ease-in-out;
}

.stage:has(#scene:focus-visible)::after {
  content: "";
  position: absolute;
  inset: 0;
  border: 2px solid var(--primary);
  pointer-events: none;
}

/* A narrow stage has room for only one place, so it follows the door. */
@container (aspect-ratio < 1) {
  #scene { --width: min(220cqw, 125cqh); translate: -29% -50%; }
  #scene.at-bench { translate: -77% -50%; }
}

/* The band stays lit until the door has been carried back in front of it. */
.downstairs { visibility: hidden; opacity: 0; transition: opacity 0.15s 0.35s, visibility 0s 0.5s; }
.downstairs.is-seen { visibility: visible; opacity: 1; transition: none; }

.door {
  filter: drop-shadow(7px 6px 5px #000a);
  transition: translate 0.45s ease-in-out, filter 0.2s 0.4s;
}

.door.is-shut { filter: drop-shadow(0 0 0 #0000); }

.notice {
  position: absolute;
  inset: auto 1rem 0.75rem;
  width: fit-content;
  margin-inline: auto;
  padding: 0.4rem 0.9rem;
  border-radius: 1rem;
  background: #fff4d8;
  color: #2c170b;
  pointer-events: none;
}
