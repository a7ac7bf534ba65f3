@import "stet/look";

/* The salon is a quiet place, so the colors are soft and nothing moves. */
@palette { color: #3f7266; gray: warm }

:root {
  --radius: 12px;
  --spacing: 4.5px;
  --font-size: 15px;
  --font-heading: "Iowan Old Style", "Palatino Linotype", Palatino, Georgia, serif;
  --background: light-dark(#fbf9f4, #171614);
  --selected: light-dark(#e6efe7, #22302b);
  --covered: light-dark(#3f7266, #7fb5a7);
  --waiting: light-dark(#ecd3a2, #6b5630);
}

.short-form { max-width: 30rem }
td .badge, td button.icon { margin-inline: 0 }
.stats { margin-block: 0 1.25rem }
.flow > :not(header) + .stats { margin-top: 1.5rem }
.card p { margin: 0 }
.alert, .reminder { max-width: none }

/* On a tablet, the owner's six links need the room. */
@media (48rem < width < 70rem) {
  .shell > header:has(nav a:nth-child(6)) :is(nav svg, .wide-only) { display: none }
}

/* A card, with a list beside it if there's room. */
.with-aside { display: grid; gap: 2.5rem; grid-template-columns: minmax(0, 1fr); align-items: start }
@media (min-width: 60rem) { .with-aside { grid-template-columns: 23rem minmax(0, 1fr) } }
.with-aside .stats { grid-template-columns: repeat(auto-fit, minmax(8.5rem, 1fr)) }

.tight { --gap: 0.5rem }

/* Logging minutes */
.usual-minutes { display: grid; grid-template-columns: repeat(6, 1fr); gap: 0.35rem }
.usual-minutes button { min-height: 2.75rem; padding-inline: 0 }
.usual-minutes [aria-pressed=true] { background: var(--primary); color: var(--primary-foreground) }
.reasons { display: grid; grid-template-columns: 1fr 1fr; gap: 0.6rem }

/* Adjustments */
.same-day { margin: 0; padding: 0; list-style: none }
.same-day li { margin: 0 }

/* Pay */
.large-figure { font: 600 2rem/1.1 var(--font-heading) }
.reminder { padding: 0.8rem 1.1rem; border-radius: var(--radius); background: var(--selected) }
.handed-over { display: inline-flex; gap: 0.25rem; align-items: center }
.payslip, .estimate { display: grid; gap: 1.25rem }
@media (min-width: 45rem) { .payslip, .estimate { grid-template-columns: 1fr 2fr; align-items: start } }
.estimate { border: 1px dashed var(--covered); background: none; box-shadow: none }
.estimate li:first-child { padding-top: 0 }
.estimated-pay { font: 1.5rem/1.2 var(--font-heading) }

/* Signing in */
.sign-in { width: 100%; max-width: 24rem; margin-inline: auto }
.sign-in button { width: 100% }
.sign-in a { justify-self: center; align-self: center }
.signed-out { visibility: hidden }
.sign-in-again { width: 26rem; border: 0; background: none; box-shadow: none }
.sign-in-again[open] { display: grid; gap: 1rem }
.sign-in-again > .row { order: -1 }
.sign-in-again::backdrop { background: var(--background) }
