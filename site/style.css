@import "stet/look";

/* The indigo of adire cloth, on warm paper. Red is kept for secrets, and yellow for an actor's lines. */
@palette { color: #3b3a9e; gray: warm }

:root {
  --font-heading: "Iowan Old Style", "Palatino Linotype", Georgia, "Liberation Serif", serif;
  --font-script: "Courier Prime", "Courier New", "Liberation Mono", monospace;
  --secret: light-dark(#a8231b, #ff9c8f);
  --highlighter: light-dark(#fff1a8, #4a4013);
  --adire: #1e1d52;
}

h1 { font-size: 2rem }
.me { display: flex; align-items: center; gap: .5rem; color: inherit; text-decoration: none }
.person { display: inline-flex; align-items: center; gap: .5rem }
.row-actions { display: flex; justify-content: end; gap: .25rem }
.narrow-form { max-width: 28rem }
.redaction { display: block; height: .9em; border-radius: 2px; background: currentColor }
.redaction + .redaction { width: 62%; margin-top: .4em }

/* Signing in */
.welcome { display: grid; grid-template-columns: 1.15fr 1fr; align-items: center; min-height: 100dvh }
.welcome > .stack {
  --gap: 2rem;
  align-self: stretch; align-content: center; justify-content: center; padding: clamp(1.5rem, 6vw, 6rem);
  color: #fff;
  background: repeating-radial-gradient(circle at 100% 100%, transparent 0 2.2rem, #ffffff0d 2.2rem 2.5rem), var(--adire);
}
.welcome .brand { display: flex; align-items: center; gap: .6rem; font-weight: 600; color: inherit }
.welcome h1 { max-width: 9em; font-size: clamp(2rem, 4.5vw, 3.5rem); line-height: 1.1; color: inherit }
.teaser {
  display: grid; gap: 1.1rem; max-width: 25rem; padding: 1.75rem 2rem; rotate: -1.5deg;
  font-family: var(--font-script); color: #211f1c; background: #fffdf6; box-shadow: 0 1rem 2.5rem #0006;
}
.teaser b { display: block; text-transform: uppercase }
.sign-in { width: min(100% - 2rem, 24rem); margin: 1.5rem auto }
@media (max-width: 48rem) {
  .welcome { grid-template-columns: 1fr; align-content: start }
  .teaser { display: none }
}

.signed-out { visibility: hidden }
.sign-in-again { width: 28rem; border: 0; background: none; box-shadow: none }
.sign-in-again[open] { display: grid; gap: 1rem }
.sign-in-again > .row { order: -1 }
.sign-in-again::backdrop { background: var(--background) }
