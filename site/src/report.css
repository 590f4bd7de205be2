.heading { display: flex; align-items: center; justify-content: space-between; gap: 0.5em; }
.heading p { margin: 0; }
.heading button { flex: none; }

#score { font: bold 4.5rem/1 var(--font-heading); }

.awards { display: flex; align-items: center; justify-content: space-between; font-size: 1.9em; }
#new-best { padding: 0.1em 0.6em; border: 2px solid; border-radius: 0.3em; color: #a3262e; font-size: 0.6em; rotate: -3deg; }

.next-star { display: grid; grid-template-columns: 1fr auto; align-items: center; gap: 0.3em 0.5em; }
.next-star p { margin: 0; }
#hint { grid-column: 1 / -1; outline: none; font-style: italic; }

dl {
  display: grid;
  grid-template-columns: 1fr auto;
  gap: 0.2rem 1rem;
  padding-block: 0.6rem;
  border-block: 1px dashed #2c201666;
}

dt, dd { margin: 0; color: inherit; }
dd { font-weight: bold; text-align: right; }

/* What's left of the card when it's put away. It's in line with the buttons in the corner above. */
.stub {
  position: absolute;
  right: 0.6rem;
  bottom: 0.6rem;
  background: #f6edd8;
  color: #2c2016;
}

@container (width < 40rem) or (height < 40rem) or (aspect-ratio < 1) {
  /* The card narrows to stand beside the door, as far as its words allow. */
  .paper-note {
    --beside-door: calc(var(--room) - var(--at-frame) - 470 * var(--unit) - 0.4rem);
    gap: 0.3em;
    max-width: max(14rem, var(--beside-door));
  }

  #score { font-size: 2rem; }
  .awards { font-size: 1.4em; }
  dl { row-gap: 0; padding-block: 0.3rem; line-height: 1.15; }
  .stub { flex-direction: column; gap: 0; width: 2.5rem; height: 3rem; padding: 0; font-size: 0.7rem; }
}
