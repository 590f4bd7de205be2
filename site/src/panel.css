aside {
  display: flex;
  flex-direction: column;
  gap: 1.1rem;
  padding: 1.25rem 1.25rem 0;
  overflow-y: auto;
}

h1, h2, p { margin: 0; }
h1 { margin-bottom: 0.9rem; font-size: 1.15rem; color: var(--primary-text); }
h2 { font: bold 1.6rem/1.2 var(--font-heading); }

/* In a short window it's the story that scrolls, so that the tools needn't. */
header { overflow-y: auto; }
header p { margin-top: 0.4rem; color: var(--muted-foreground); }
header strong { color: var(--foreground); }

/* It keeps its height as its words change, so that the buttons below stay under the pointer. */
.advice {
  flex: none;
  min-height: 8.3em;
  padding: 0.6em 0.9em;
  border-left: 3px solid var(--primary);
  border-radius: 0.25rem;
  background: var(--muted);
}

.advice strong { font-size: 1.07em; }
.advice p { margin-top: 0.2em; color: var(--muted-foreground); }

.actions {
  display: grid;
  grid-template-columns: 3fr 2fr;
  gap: 0.5rem;
  padding-block: 0.3rem 0.6rem;
}

.actions button { min-height: 2.75rem; }

/* On a phone the controls come first, and the job's story is a scroll away. */
@media (max-width: 860px), (max-height: 600px) {
  aside { gap: 0.25rem; padding: 0.25rem 0.6rem 0; }
  header { order: 1; flex: none; padding-block: 0.75rem; }
  .advice { min-height: 6em; padding: 0.25em 0.6em; font-size: 0.78rem; line-height: 1.25; }
  .actions { padding-block: 0; }
  .actions button { min-height: 2.5rem; padding-inline: 0.5rem; }
}
