main { display: grid; gap: 2rem; align-content: center; align-items: center; max-width: 66rem; min-height: 100dvh; margin-inline: auto; padding: 2rem 1.25rem }
.story { display: grid; gap: 1.25rem; --clock-size: 3.5rem }
.story > * { margin: 0 }
h1 { font-size: clamp(2rem, 5vw, 3.25rem); line-height: 1.1 }
.lead { font-size: 1.2rem; color: var(--muted-foreground) }
ol { display: none }
strong { color: var(--primary-text) }

@media (min-width: 55rem) {
  main { grid-template-columns: 1fr 24rem; gap: 4rem }
  ol { display: grid; gap: 0.4rem }
}
