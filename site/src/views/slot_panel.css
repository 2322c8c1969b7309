.workbench { display: flex; flex-wrap: wrap; align-items: start; gap: 1.5rem 2rem }
.chosen { flex: 5 1 36rem; min-width: 0 }
.gallery { display: grid; flex: 3 1 21rem; gap: 0.75rem; justify-items: center; min-width: 0 }

.order-ids { margin: 0.6rem 0 0; color: var(--muted-foreground); font-size: 0.8rem; overflow-wrap: anywhere }

.samples { display: grid; grid-template-columns: repeat(3, minmax(0, 1fr)); gap: 0.4rem; width: 100% }

.sample {
  display: grid;
  grid-template-columns: minmax(0, 1fr);
  align-content: start;
  gap: 0;
  padding: 0.3rem 0.4rem;
  border: 1px solid var(--border);
  border-radius: 0.6rem;
  font-size: 0.8rem;
  text-align: center;
  overflow-wrap: anywhere;
}
.sample:hover { background: var(--muted) }
.sample[aria-pressed="true"] { border-color: var(--primary-text); background: var(--selected) }
.sample :global(svg) { width: 5.5rem; max-width: 100%; margin: -0.4rem auto }

.sample small {
  display: -webkit-box;
  overflow: hidden;
  color: var(--muted-foreground);
  font-size: 0.72rem;
  line-height: 1.25;
  -webkit-box-orient: vertical;
  -webkit-line-clamp: 2;
}
