.hero { display: grid; gap: 0.75rem; padding: clamp(1.5rem, 5vw, 3rem); border-radius: 1.5rem; background: var(--selected) }
.hero > * { margin: 0 }
.hero h1 { font-size: clamp(1.75rem, 4.5vw, 2.75rem); font-weight: 400; line-height: 1.15 }
.hero strong { white-space: nowrap; color: var(--primary-text) }
.hero p { font-size: 1.1rem; color: var(--muted-foreground) }

.clock-row { display: grid; gap: 0.5rem; align-items: center; --clock-size: 2rem }
.clock-row p { display: flex; justify-content: space-between }

@media (min-width: 45rem) {
  .clock-row { grid-template-columns: 10rem 1fr; --clock-size: 2.9rem }
  .clock-row p { flex-direction: column }
}
