aside {
  display: flex;
  flex-direction: column;
  gap: 0.85rem;
  padding: 1rem 1.25rem;
  overflow-y: auto;
  border-left: 1px solid var(--border);
}

header { display: flex; align-items: center; gap: 0.1rem; }
h1 { flex: 1; font-size: 1.05rem; color: var(--primary-text); }
h2 { font: bold 1.6rem/1.2 var(--font-heading); }
.address { display: flex; align-items: center; justify-content: space-between; }
.job p { margin-top: 0.3rem; color: var(--muted-foreground); }
.job strong { color: var(--foreground); }

/* It keeps its height as its words change, so that the buttons below stay under the pointer. */
.advice {
  flex: none;
  min-height: 7rem;
  padding: 0.6rem 0.8rem;
  border-left: 3px solid var(--primary);
  border-radius: 0.25rem;
  background: var(--muted);
}

.advice p { margin-top: 0.2rem; color: var(--muted-foreground); }

.actions { display: grid; grid-template-columns: 3fr 2fr; gap: 0.5rem; }
.actions button { min-height: 2.75rem; }
