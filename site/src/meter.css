p { margin: 0; }
.meter { display: flex; align-items: center; gap: 1rem; }

.score { display: grid; width: 5rem; text-align: center; font-size: 0.75rem; color: var(--muted-foreground); }
.score b { font: bold 3rem/1 var(--font-heading); color: var(--foreground); }

.ranges {
  display: grid;
  flex: 1;
  grid-template-columns: auto 1fr;
  align-items: center;
  gap: 0.1rem 0.6rem;
  font-size: 0.75rem;
  color: var(--muted-foreground);
}

#reading { grid-column: 1 / -1; font-size: 0.85rem; color: var(--foreground); }

.track { height: 0.5rem; border-radius: 1rem; background: var(--muted); }
.track div { height: 100%; border-radius: inherit; background: var(--glow); transition: width 0.15s; }

/* Forced colors wipe out any background that isn't one of the system's own colors. */
@media (forced-colors: active) {
  .track { border: 1px solid CanvasText; }
  .track div { background: CanvasText; }
}

@media (max-width: 860px), (max-height: 600px) {
  .score b { font-size: 2.2rem; }
  .ranges { row-gap: 0; line-height: 1.15; }
}
