@import "stet/look";

/* The build works out the page's colors from this one. */
@palette { color: #86394f; gray: warm }

/* The type is a little larger than usual, for older eyes. */
:root {
  --font-size: 1.0625rem;
  --spacing: 4.5px;
  --font-heading: "Iowan Old Style", "Palatino Linotype", Palatino, Georgia, "Liberation Serif", serif;
  --background: light-dark(#f8f3ea, #1c1816);
}

.cloth-plum { --cloth: #6f2f48 }
.cloth-moss { --cloth: #435c3c }
.cloth-navy { --cloth: #2b4162 }
.cloth-brick { --cloth: #94432b }

.account-link { display: flex; align-items: center; gap: .5rem; color: inherit; text-decoration: none }
.account-link .wide-only { max-width: 9rem; overflow: hidden; text-overflow: ellipsis; white-space: nowrap }

/* On a tablet, the top bar only has room for the keeper's links without their icons. */
@media (48rem < width < 66rem) {
  .account-link .wide-only, .shell > header nav svg { display: none }
}

.sign-in { width: 100%; max-width: 24rem; margin-inline: auto }
.signed-out { visibility: hidden }
.sign-in-again { width: 26rem; border: 0; background: none; box-shadow: none }
.sign-in-again[open] { display: grid; gap: 1rem }
.sign-in-again > .row { order: -1 }
.sign-in-again::backdrop { background: var(--background) }
fieldset[name=code] { display: contents }

.person { display: inline-flex; align-items: center; gap: .6rem }
footer > .apart { margin-inline-end: auto }

@media print {
  :root { --background: #fff }
  .shell > header { display: none }
}
