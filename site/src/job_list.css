.best { display: grid; flex: none; justify-items: end; gap: 0.2rem; }

/* Its buttons stay in reach, however many call-outs lie above them. It spans the dialog's padding. */
footer {
  position: sticky;
  bottom: -1.5rem;
  margin-block: 0.5rem -1.5rem;
  padding-block: 0.75rem;
  background: inherit;
}

/* What the keys move to is scrolled clear of the footer. */
li * { scroll-margin-bottom: 4.5rem; }
