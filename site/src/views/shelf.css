.shelf {
  display: grid;
  grid-template-columns: repeat(auto-fit, minmax(9.25rem, 1fr));
  row-gap: 1rem;
  margin: 0;
  padding: 0;
  list-style: none;
}

.slot { margin: 0; min-width: 0 }
.slot.oversize { --series: var(--muted-foreground) }

/* Each stand draws its own length of the plank, so the shelf can wrap onto more rows. */
.stand {
  --plank-top: light-dark(#e4dac7, #3a342d);
  --plank-edge: light-dark(#29504f, #3f7674);
  display: flex;
  align-items: end;
  justify-content: center;
  height: 9rem;
  padding-bottom: 16px;
  background: linear-gradient(to top, var(--plank-edge) 10px, var(--plank-top) 10px 52px, transparent 52px);
}

.oversize .stand :global(svg) {
  width: 4rem;
  height: 4rem;
  color: var(--muted-foreground);
  stroke-width: 0.9;
}

.shelf-label {
  display: grid;
  gap: 0.15rem;
  margin-inline: 0.3rem;
  padding: 0.6rem 0.65rem;
  border: 1px solid var(--border);
  border-top: 0;
  border-radius: 0 0 0.5rem 0.5rem;
  background: var(--card);
  font-size: 0.8rem;
  text-align: start;
}

.slot-name { font-size: 1rem; overflow-wrap: anywhere }
.slot-use, .slot-cost { color: var(--muted-foreground) }

.gauge { height: 5px; margin-block: 0.3rem; border-radius: 3px; background: var(--accent); overflow: hidden }
.gauge span { display: block; height: 100%; background: var(--series) }
.oversize .gauge { visibility: hidden }

.pick { display: block; width: 100%; padding: 0; border-radius: 0; background: none }
.pick :global(svg) { transition: translate 0.15s }
.pick:hover :global(svg) { translate: 0 -3px }
.pick[aria-pressed="true"] .shelf-label { border-color: var(--primary-text); background: var(--selected) }

.banned .stand :global(svg) { filter: grayscale(1); opacity: 0.5 }
.banned .slot-name { text-decoration: line-through }

/* On a narrow screen the shelf slides sideways, so that the chosen box's packings stay just below. */
@media (width < 72rem) {
  .shelf { display: flex; overflow-x: auto }
  .slot { flex: 1 0 9.25rem }

  /* A shelf that slides cuts off what pokes out, so this holds the tallest box, lifted off the plank. */
  .stand { height: calc(9rem + 20px) }
}
