.order-dialog { width: 46rem; max-width: calc(100vw - 1.5rem) }
.title { flex-wrap: nowrap; margin-bottom: 0.75rem }
