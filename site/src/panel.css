aside {
  display: flex;
  flex-direction: column;
  gap: 0.85rem;
  padding: 1rem 1.25rem;
  overflow-y: auto;
  border-left: 1px solid var(--border);
}

h1 { font-size: 1.05rem; color: var(--primary-text); }
h2 { font-size: 1.5rem; }
hgroup p { font-size: 0.875rem; }
hgroup strong { color: var(--foreground); }
