.run-bar {
  position: fixed;
  z-index: 10;
  inset: auto 0.75rem 1rem;
  display: flex;
  flex-wrap: wrap;
  align-items: center;
  justify-content: center;
  gap: 0.5rem 0.75rem;
  width: fit-content;
  margin-inline: auto;
  padding: 0.65rem 1rem;
  border: 2px solid var(--primary-text);
  border-radius: 0.9rem;
  background: var(--popover);
  box-shadow: 0 8px 30px rgb(0 0 0 / 0.25);
}

p { margin: 0; font-weight: 500 }
progress { width: 9rem }

@media (width < 32rem) {
  p { flex-basis: 100%; text-align: center }
}
