.best { display: grid; flex: none; justify-items: end; gap: 0.2rem; }

/* On a phone the best has a line of its own, or it would squeeze out the address and the par. */
@media (max-width: 30rem) {
  li:has(.best) { display: grid; grid-template-columns: minmax(0, 1fr) auto; row-gap: 0.2rem; }
  .best { order: 1; grid-column: 1 / -1; display: flex; align-items: center; gap: 0.5rem; }
}

form { display: grid; grid-template-columns: 1fr 4.25rem auto; align-items: center; gap: 0 0.5rem; margin-top: 0; }
form > * { margin: 0; }

/* It has its height before it has its words, so that it can be scrolled into sight at once. */
#refusal { grid-column: 1 / -1; min-height: 1lh; }

/* They scroll by themselves, so that the buttons below are near however many there are. The padding
   is room for a button's focus ring. */
#call-outs { max-height: min(20rem, 50dvh); margin-inline: -0.25rem; padding-inline: 0.25rem; overflow-y: auto; }
