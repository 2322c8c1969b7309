.sources {
  display: grid;
  grid-template-columns: repeat(auto-fit, minmax(min(28rem, 100%), 1fr));
  gap: 1.5rem;
}

.source { --code-min-height: 13rem; --code-max-height: 13rem; gap: 0.5rem }
.source.dropping { outline: 2px dashed var(--ring) }

.problems {
  margin: 0;
  padding: 0.5rem 0.75rem;
  border-radius: 0.5rem;
  background: var(--destructive-soft);
  color: var(--destructive);
  list-style: none;
  overflow-wrap: anywhere;
}

.card-columns {
  display: grid;
  grid-template-columns: repeat(auto-fit, minmax(min(20rem, 100%), 1fr));
  gap: 1rem 1.5rem;
  margin: 0;
}

.card-columns div { display: block }
.card-columns dt { color: inherit; font-weight: 600 }
.card-columns dd { margin: 0; color: var(--muted-foreground) }
