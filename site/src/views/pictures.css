svg { display: block; width: 100% }

/* A block's faces are shades of one paint, as if it were lit from above. */
.solid polygon {
  stroke: color-mix(in srgb, var(--paint), black 40%);
  stroke-linejoin: round;
  stroke-width: 0.75;
  vector-effect: non-scaling-stroke;
}
.solid .face-level { fill: color-mix(in srgb, var(--paint), white 25%) }
.solid .face-side { fill: var(--paint) }
.solid .face-end { fill: color-mix(in srgb, var(--paint), black 16%) }

.cardboard { --paint: var(--cardboard) }
.tape { --paint: var(--series) }
.tape polygon { stroke: none }

.closed-box { max-width: 11rem; overflow: visible }

@media (prefers-reduced-motion: no-preference) {
  .closed-box { animation: set-down 0.3s ease-out }
}

@keyframes set-down {
  from { opacity: 0; translate: 0 -14px }
}

.lining { --paint: light-dark(#e3c193, #a9855a) }
.item { --paint: var(--series) }
.padding polygon, .rim polygon { stroke-linejoin: round; vector-effect: non-scaling-stroke }
.padding polygon { fill: rgb(255 255 255 / 0.14); stroke: rgb(255 255 255 / 0.75); stroke-width: 0.75 }
.rim polygon { fill: none; stroke: light-dark(#7a572c, #e3c193); stroke-opacity: 0.35 }
