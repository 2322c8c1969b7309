.pin-and-ban { display: flex; justify-content: center; gap: 0.25rem; margin-block: 0.25rem }
.shelf-room { display: flex; align-items: center; gap: 0.6rem; font-weight: 500 }

.pin[aria-pressed="true"], .chips .pin { background: var(--primary); color: var(--primary-foreground) }
.ban[aria-pressed="true"], .chips .ban { background: var(--destructive-fill); color: var(--destructive-foreground) }
button :global(svg) { color: inherit }
.chips button { border-radius: 1rem }
