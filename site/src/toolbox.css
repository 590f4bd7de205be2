.toolbox { display: grid; gap: 0.6rem; }

.tool { display: flex; align-items: center; gap: 0.4rem; }
.tool > span:first-child { flex: 1; }
.tool small { margin-left: 0.5rem; color: var(--muted-foreground); }
.tool output { width: 2rem; text-align: center; font-variant-numeric: tabular-nums; }

#strokes { font-weight: bold; font-variant-numeric: tabular-nums; }

.key {
  display: flex;
  justify-content: space-between;
  margin: 0;
  padding: 0;
  list-style: none;
  font-size: 0.8rem;
  color: var(--muted-foreground);
}

.key li { margin: 0; }
.key b { margin-right: 0.35rem; letter-spacing: 1px; }

.strip { width: 2.2rem; height: 0.7rem; border: 1px solid #b3343c; border-radius: 2px; background: #b3343c; }
.strip.is-used { border-style: dashed; background: none; }

@media (max-width: 860px), (max-height: 600px) {
  .toolbox { grid-template-columns: 1fr 1fr; gap: 0.2rem 0.6rem; font-size: 0.8rem; line-height: 1.2; }
  .tool { gap: 0.2rem; }
  .tool button { height: 2.5rem; min-height: 0; }
  .tool .icon { width: 2.5rem; min-width: 0; }
  .tool output { width: 1rem; }
  .tool small { margin-left: 0.25rem; }
  .strip { width: 1rem; }
  .key { order: 1; grid-column: 1 / -1; }

  /* The felt and the strokes share the height of the chalk's button, so the panel is no taller. */
  .chalk { grid-row: span 2; }
}
