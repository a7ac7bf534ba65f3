@import "stet/look";

/* The salon is a quiet place, so the colors are soft and nothing moves. */
@palette { color: #3f7266; gray: warm }

:root {
  --radius: 12px;
  --spacing: 4.5px;
  --font-size: 15px;
  --font-heading: "Iowan Old Style", "Palatino Linotype", Palatino, Georgia, serif;
  --background: light-dark(#fbf9f4, #171614);
}

.short-form { max-width: 30rem }

/* Signing in */
.sign-in { width: 100%; max-width: 24rem; margin-inline: auto }
.signed-out { visibility: hidden }
.sign-in-again { width: 26rem; border: 0; background: none; box-shadow: none }
.sign-in-again[open] { display: grid; gap: 1rem }
.sign-in-again > .row { order: -1 }
.sign-in-again::backdrop { background: var(--background) }
fieldset[name=code] { display: contents }
