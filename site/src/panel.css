aside {
  display: flex;
  flex-direction: column;
  gap: 0.85rem;
  padding: 1rem 1.25rem;
  overflow-y: auto;
  border-left: 1px solid var(--border);
}

header { display: flex; align-items: center; gap: 0.1rem; }
h1 { flex: 1; font-size: 1.05rem; color: var(--primary-text); }
h2 { font-size: 1.5rem; }
hgroup p { font-size: 0.875rem; }
hgroup strong { color: var(--foreground); }

/* It keeps its height as its words change, so that the buttons below stay under the pointer. */
.advice {
  flex: none;
  min-height: 7rem;
  padding: 0.6rem 0.8rem;
  border-left: 3px solid var(--primary);
  border-radius: 0.25rem;
  background: var(--muted);
}

.advice p { margin-top: 0.2rem; color: var(--muted-foreground); }
