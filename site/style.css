@import "stet/look";
@import "./paper.css";
@import "./writers.css";

/* The indigo of adire cloth, on warm paper. Red is kept for secrets, and yellow for an actor's lines. */
@palette { color: #3b3a9e; gray: warm }

:root {
  --font-heading: "Iowan Old Style", "Palatino Linotype", Georgia, "Liberation Serif", serif;
  --font-script: "Courier Prime", "Courier New", "Liberation Mono", monospace;
  --secret: #a8231b;
  --highlighter: #fff1a8;
  --paper: #fffdf7;
  --adire: #1e1d52;
}

@media screen and (prefers-color-scheme: dark) {
  :root { --secret: #ff9c8f; --highlighter: #4a4013; --paper: #1d1b19; --adire: #2c2b73 }
}

h1 { font-size: 2rem }
.me { display: flex; align-items: center; gap: .5rem; color: inherit; text-decoration: none }
.narrow-form { max-width: 28rem }
.redaction { display: block; height: .9em; border-radius: 2px; background: currentColor }
.redaction + .redaction { width: 62%; margin-top: .4em }

.back { display: inline-flex; align-items: center; gap: .35rem; width: fit-content; text-decoration: none }
.note { display: inline-flex; align-items: center; gap: .3rem; font-size: .82rem; color: var(--muted-foreground) }
.note.secret { color: var(--secret) }

/* An actor's screens */
.reading-column { width: 100%; max-width: 48rem; margin-inline: auto }
.reading-column > h2 { margin-top: .75rem }
.bookings { display: grid; gap: .75rem; margin: 0; padding: 0; list-style: none }
.bookings li { display: grid; grid-template-columns: auto 1fr auto; align-items: center; gap: .75rem 1rem; padding: 1rem }
.bookings h3 { margin: 0 0 .15rem; font: 700 1.05rem var(--font-script); text-transform: uppercase; overflow-wrap: anywhere }
.bookings p { margin: 0; color: var(--muted-foreground) }
.others { overflow-wrap: anywhere }
.bookings .locked { border-style: dashed; background: none; box-shadow: none }
.date-leaf { display: grid; justify-items: center; width: 3.5rem; padding: .4rem 0; border-radius: var(--radius); line-height: 1.15; color: #fff; background: var(--adire) }
.date-leaf b { font: 700 1.5rem/1.1 var(--font-heading) }
.date-leaf small { font-size: .7rem; letter-spacing: .06em; text-transform: uppercase; color: inherit }
.locked .date-leaf { color: var(--muted-foreground); background: var(--muted) }
.envelope { display: grid; justify-items: center; gap: .75rem; padding: 3rem 1.5rem; text-align: center }
.envelope > svg { width: 2.5rem; height: 2.5rem; color: var(--primary-text) }
.envelope > * { margin: 0 }
@media (max-width: 36rem) {
  .bookings li { grid-template-columns: auto 1fr }
  .bookings li > :last-child { grid-column: 1 / -1 }
  .bookings .locked { row-gap: 0 }
  .bookings .locked .date-leaf { grid-row: span 2 }
  .bookings .locked > :last-child { grid-column: 2 }
}

/* Signing in */
.welcome { display: grid; grid-template-columns: 1.15fr 1fr; align-items: center; min-height: 100dvh }
.poster {
  --gap: 2rem;
  align-self: stretch; align-content: center; justify-content: center; padding: clamp(1.5rem, 6vw, 6rem);
  color: #fff;
  background: repeating-radial-gradient(circle at 100% 100%, transparent 0 2.2rem, #ffffff0d 2.2rem 2.5rem), var(--adire);
}
.welcome .brand { display: flex; align-items: center; gap: .6rem; font-weight: 600; color: inherit }
.welcome h1 { max-width: 9em; font-size: clamp(2rem, 4.5vw, 3.5rem); line-height: 1.1; color: inherit }
.teaser {
  display: grid; gap: 1.1rem; max-width: 25rem; padding: 1.75rem 2rem; rotate: -1.5deg;
  font-family: var(--font-script); color: #211f1c; background: #fffdf6; box-shadow: 0 1rem 2.5rem #0006;
}
.teaser b { display: block; text-transform: uppercase }
.sign-in { width: min(100% - 2rem, 24rem); margin: 1.5rem auto }
@media (max-width: 48rem) {
  .welcome { grid-template-columns: 1fr; align-content: start }
  .teaser { display: none }
}

.signed-out { visibility: hidden }
.sign-in-again { width: 28rem; border: 0; background: none; box-shadow: none }
.sign-in-again[open] { display: grid; gap: 1rem }
.sign-in-again > .row { order: -1 }
.sign-in-again::backdrop { background: var(--background) }
