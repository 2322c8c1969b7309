.description { display: grid; gap: 0.4rem; padding-block: 0.4rem }
.asked, .floor { margin: 0; color: var(--muted-foreground); font-weight: 400 }
.boxes { --gap: 0.25rem }
.box { padding: 0.05rem 0.4rem; border: 1px solid var(--border); border-radius: 4px; font-size: 0.75rem; font-weight: 400 }
.box.differs { border-color: var(--cardboard); background: var(--warning-soft); font-weight: 600 }
.air { color: var(--air) }
.legend { --gap: 1.25rem; font-size: 0.8rem }
