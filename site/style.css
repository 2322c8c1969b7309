@import "stet/look";

@palette { color: #1f6160; gray: warm }

/* A view's own styles are beside it. These are the ones that several share. */
:root {
  --font-heading: "Iowan Old Style", Charter, "Bitstream Charter", Georgia, serif;
  --paper: light-dark(#faf6ee, #110f0d);
  --cardboard: #d9ae78;
  --air: light-dark(#c2500f, #f5934e);
}

html { scroll-padding-bottom: 7rem }
html, body { background: var(--paper) }
h2 { margin: 0; font-family: var(--font-heading); font-size: 1.4rem }

.series-0 { --series: #2f8f8b }
.series-1 { --series: #d9604c }
.series-2 { --series: #4d79c7 }
.series-3 { --series: #7fa33f }
.series-4 { --series: #9a66b8 }
.series-5 { --series: #56677a }
.series-6 { --series: #d9749f }
.series-7 { --series: #e0b020 }

.masthead, .screen {
  max-width: 78rem;
  margin-inline: auto;
  padding-inline: clamp(1rem, 3vw, 2rem);
}

.masthead {
  display: flex;
  flex-wrap: wrap;
  align-items: center;
  justify-content: space-between;
  gap: 0.5rem 2rem;
  padding-block: 1rem 0;
}

.wordmark {
  display: flex;
  align-items: center;
  gap: 0.5rem;
  color: var(--primary-text);
  font-size: 1.05rem;
  font-weight: 700;
}

.screen {
  display: grid;
  grid-template-columns: minmax(0, 1fr);
  gap: 1.5rem;
  padding-block: 1.75rem 7rem;
}

.screen-header {
  display: flex;
  flex-wrap: wrap;
  align-items: end;
  justify-content: space-between;
  gap: 0.75rem 2rem;
}

.screen-header h1 { font-size: 2rem }
.screen-header p { max-width: 48rem }

.panel {
  display: grid;
  grid-template-columns: minmax(0, 1fr);
  align-content: start;
  gap: 1rem;
  padding: clamp(0.9rem, 2vw, 1.4rem);
  border: 1px solid var(--border);
  border-radius: 0.9rem;
  background: var(--card);
}

.panel tr:not(:hover) { --row-background: var(--card) }
.panel thead th { background: var(--card) }

/* Toasts stay clear of the bar that runs the search. */
.toasts { --toasts-inset: auto 1rem 6rem auto }
