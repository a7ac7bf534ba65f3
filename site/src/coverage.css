.coverage { display: grid; gap: 1.25rem; margin: 0; padding: 0; list-style: none }
li { display: grid; gap: 0.4rem; margin: 0 }

progress { appearance: none; width: 100%; height: 0.8rem; border: 0; border-radius: 1rem; overflow: hidden; background: var(--waiting) }
progress::-webkit-progress-bar { height: 100%; background: var(--waiting) }
progress::-webkit-progress-value { height: 100%; border-radius: 0; background: var(--covered) }
progress::-moz-progress-bar { border-radius: 0; background: var(--covered) }
