.headline h1 { font-size: clamp(1.6rem, 3.4vw, 2.4rem); font-weight: 500; line-height: 1.15 }
.headline em { color: var(--primary-text); font-style: normal; font-weight: 700; white-space: nowrap }
.headline p { margin-top: 0.5rem; font-size: 1rem }

.context { margin-block: -0.5rem }
.context:empty { display: none }

.welcome { margin: -0.5rem 0 -0.25rem; padding: 0.5rem 0.85rem; border-radius: 0.5rem; background: var(--warning-soft) }
