/* A page of script. Its lines are laid out by its own width, since a writer's sits beside a panel. */
.paper {
  container-type: inline-size; position: relative; isolation: isolate;
  padding: clamp(1rem, 4vw, 2.5rem); border: 1px solid var(--border); border-radius: 3px;
  background: var(--paper); box-shadow: 0 .5rem 1.5rem #00000012;
  overflow-wrap: anywhere;
}
.paper h2 { margin: 0 0 1.25rem; font: 700 1.05rem var(--font-script); text-transform: uppercase }
.paper ol { display: grid; gap: .4rem; margin: 0; padding: 0; list-style: none }
.paper li { display: grid; gap: .1rem 1rem; align-items: center; break-inside: avoid }

.speech { padding: .5rem .75rem; border-radius: 3px; font: 1.05rem/1.45 var(--font-script) }
.speech b { text-transform: uppercase }
.speech p { margin: 0; white-space: pre-wrap }
.speech button { font-family: var(--font-sans) }
.direction .speech { font-style: italic }
.own .speech { background: var(--highlighter); print-color-adjust: exact }
.cue .speech { box-shadow: inset 3px 0 var(--primary) }
.tagged .speech { background: color-mix(in srgb, var(--secret) 9%, transparent); box-shadow: inset 3px 0 var(--secret) }
.masked .speech { padding-block: .8rem; opacity: .85; print-color-adjust: exact }

.notes { display: flex; flex-wrap: wrap; align-items: center; gap: .2rem .75rem; padding-inline: .75rem }
.note.cue-note { color: var(--primary-text) }

@container (width > 33rem) {
  .paper li { grid-template-columns: 1fr 10rem }
  .paper li:not(.direction) .speech { margin-inline-start: 2.5rem }
  .direction .speech { margin-inline-start: -.75rem }
  .notes { padding: 0 }
}

.watermark {
  position: absolute; inset: 0; z-index: -1; overflow: hidden; pointer-events: none; user-select: none;
  display: grid; grid-template-columns: 1fr 1fr; grid-auto-rows: 11rem; place-items: center;
  font-size: 1.4rem; font-weight: 700; opacity: .06;
}
.watermark span { rotate: -24deg; white-space: nowrap }

@media print { .reader-bar, .back { display: none } }
