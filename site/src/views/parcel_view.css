.parcel { display: flex; flex-wrap: wrap; align-items: start; gap: 1.25rem }

.turntable, .no-fit {
  flex: 3 1 17rem;
  min-width: 0;
  margin: 0;
  border-radius: 0.75rem;
  background: var(--paper);
  text-align: center;
}

.stage { max-width: 23rem; margin-inline: auto; cursor: grab; touch-action: pan-y; user-select: none }
.stage:active { cursor: grabbing }
figcaption { margin: 0 0 0.75rem; color: var(--muted-foreground); font-size: 0.75rem }

.steps { display: grid; gap: 0.2rem; padding: 0 1.25rem 0.75rem; font-size: 0.8rem }
.steps input { width: 100% }

.no-fit { display: grid; place-content: center; justify-items: center; gap: 0.75rem; min-height: 15rem; padding: 2rem }
.no-fit :global(svg) { width: 4rem; height: 4rem; color: var(--muted-foreground); stroke-width: 1 }

.slip { display: grid; flex: 2 1 14rem; gap: 0.9rem; min-width: 0; overflow-wrap: anywhere }

.contents { display: grid; gap: 0.45rem; margin: 0; padding: 0; list-style: none }
.contents li { display: grid; margin: 0; padding-inline-start: 0.6rem; border-inline-start: 5px solid var(--series) }
.contents small, .billing { margin: 0; color: var(--muted-foreground); font-size: 0.8rem }

.receipt { display: block; margin: 0; padding-top: 0.6rem; border-top: 1px dashed var(--input) }
.receipt div { display: flex; justify-content: space-between; padding-block: 0.12rem }
.receipt dt, .receipt dd { margin: 0; color: inherit; font: inherit; font-variant-numeric: tabular-nums }
.receipt dd { flex: none; padding-inline-start: 0.75rem }
.receipt .air { color: var(--air) }
.receipt .total { font-size: 1rem; font-weight: 700 }
