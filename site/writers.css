/* The writers' screens. */
.person { display: inline-flex; align-items: center; gap: .5rem; font-weight: 500 }
.name-and-job { display: flex; flex-wrap: wrap; align-items: baseline; column-gap: .5rem; padding-block: .3rem }
.job { font-size: .85rem; font-weight: 400; color: var(--muted-foreground); overflow-wrap: anywhere }
.vacant { display: grid; place-items: center; flex: none; width: 2rem; height: 2rem; border: 1px dashed; border-radius: 50%; color: var(--muted-foreground) }
.row-actions { display: flex; justify-content: end; gap: .25rem }
td dialog { text-align: start; white-space: normal }
.roomy td { padding-block: .5rem }
.as-typed { white-space: pre-wrap }
.secret-tag { display: inline-flex; align-items: baseline; gap: .3rem; font-size: .85rem; font-weight: 500; color: var(--secret); text-decoration: none }
.secret-tag:hover { text-decoration: underline }
.secret-tag svg { flex: none; translate: 0 .15em }

/* The schedule */
.shelves { justify-content: space-between }
.schedule td.cast-cell { flex: 1 1 60% }
.schedule td.secrets-cell { flex: 1 1 100% }
.two-lines { display: grid; justify-items: start; gap: .2rem }
.two-lines > a:not(.secret-tag) { font-weight: 600 }
.slug { font-family: var(--font-script); text-transform: uppercase }
.cast-chips { display: flex; flex-wrap: wrap; gap: .3rem; margin: 0; padding: 0; list-style: none }
.cast-chips li { position: relative; display: inline-flex; align-items: center; gap: .25rem; padding: .1rem .55rem; border: 1px solid var(--border); border-radius: 1rem; font-size: .85rem }
.cast-chips .opened { border-color: transparent; background: color-mix(in srgb, var(--success) 16%, transparent) }
.cast-chips .revised { border-color: transparent; background: var(--highlighter) }
.cast-chips .uncast { border: 1px dashed; color: var(--muted-foreground) }

/* A scene, with a panel beside it */
.desk { display: grid; grid-template-columns: minmax(0, 1fr) 21rem; align-items: start; gap: 1.5rem }
.panel { position: sticky; top: 5rem; display: grid; gap: 1rem; max-height: calc(100dvh - 6rem); overflow-y: auto }
.panel > *, .reader .how { margin-block: 0 }
.read-as { flex-wrap: wrap; width: fit-content }
.lessons { display: grid; gap: .2rem; margin: .3rem 0 0 2.5rem; padding: 0 }
.lessons li { align-items: start; font-size: .88rem }
.lessons svg { flex: none; margin-top: .2em }
@media (max-width: 60rem) {
  .desk { grid-template-columns: minmax(0, 1fr) }
  .panel { position: static; max-height: none }
}

/* The editor */
#editor { max-width: none }
.slate { display: grid; grid-template-columns: 1fr 1fr minmax(9.5rem, 1.6fr); gap: 1rem }
.slate .whole-row { grid-column: 1 / -1 }
.lines { display: grid; gap: .75rem }
.lines li { align-items: start; padding-inline: 0; border-color: transparent }
.line-fields { flex: 1; display: grid; grid-template-columns: 8.5rem minmax(0, 1fr) auto; align-items: start; gap: .4rem .5rem; min-width: 0 }
.line-fields select { width: 100% }
.line-fields .words { display: flex; flex-wrap: wrap; gap: .25rem 1rem }
.line-fields textarea { width: 100%; min-height: 0; font-family: var(--font-script); font-size: 1rem; resize: none }
.line-fields .alert { grid-column: 1 / -1; margin: 0; font-size: .88rem }
.has-tag textarea { border-color: var(--secret); background: color-mix(in srgb, var(--secret) 6%, transparent) }
.note.missing-tags { padding: .15rem .5rem; border-radius: var(--radius); color: inherit; background: var(--highlighter) }
.missing-tags svg { flex: none }
.clash, .news { display: grid; gap: .4rem; overflow-wrap: anywhere; scroll-margin-block: 6rem }
.clash p, .news ul { margin: 0 }
.clash-count { margin: 0 auto 0 0; align-self: center; font-weight: 500 }
.paste { width: 42rem }
.paste textarea { min-height: 14rem; max-height: 50dvh; font-family: var(--font-script) }
.silent-cast { display: grid; gap: .4rem }
.save-bar { position: sticky; bottom: 0; padding-block: .75rem; border-top: 1px solid var(--border); background: var(--background) }
@media (max-width: 40rem) {
  .line-fields { grid-template-columns: minmax(0, 1fr) auto }
  .line-fields .words { grid-area: 2 / 1 / auto / -1 }
  .save-bar { position: static }
  .save-bar .clash-count { flex-basis: 100% }
}

/* The questions about cut lines */
.questions { width: 40rem }
.questions :is(h2, h3, p) { margin: 0; outline: 0 }
.topic, .topic .stack { --gap: .6rem }
.topic h3 { color: var(--secret); overflow-wrap: anywhere }
.tagged-quotes { max-height: 12rem; overflow-y: auto }
.question { padding-top: .6rem; border-top: 1px solid var(--border) }
.choice [aria-pressed="true"] { border-color: transparent; color: #fff; background: var(--adire) }

/* Secrets */
.clearances select { max-width: 100% }
.secret-cards { display: grid; grid-template-columns: repeat(auto-fill, minmax(min(100%, 21rem), 1fr)); gap: 1rem }
.secret-card { display: grid; grid-template-rows: subgrid; grid-row: span 3; gap: 1rem; border-top: 3px solid var(--secret) }
.secret-card h2 { font-size: 1.3rem; overflow-wrap: anywhere }
.secret-card h2 a { color: inherit; text-decoration-color: var(--border) }
.secret-card h3 { margin: 0 0 .5rem; font: 600 .75rem var(--font-sans); letter-spacing: .06em; text-transform: uppercase; color: var(--muted-foreground) }
.secret-card ul { display: flex; flex-wrap: wrap; gap: .4rem 1rem; margin: 0; padding: 0; list-style: none }
.secret-card .will-learn li { display: flex; align-items: center; justify-content: space-between; gap: .5rem; width: 100% }
.secret-card small { flex: none; color: var(--muted-foreground) }
.knowledge-grid { margin-bottom: .75rem }
.knowledge-grid th { white-space: normal }
.under-name { display: block; margin: -.4rem 0 0 2.5rem; color: var(--muted-foreground) }

.trail { display: grid; align-content: start; gap: 1rem }
.trail ol { display: grid; gap: 1.25rem; margin: 0; padding: 0; list-style: none }
.trail ol:empty { display: none }
.trail small, .how { color: var(--muted-foreground) }
.how { margin: 0 0 .35rem 2.5rem; font-size: .9rem; overflow-wrap: anywhere }
.trail blockquote { margin: 0 0 0 2.5rem; padding: 0 0 0 .75rem; border-inline-start: 3px solid var(--secret); color: inherit }
.trail blockquote, .quoted { font-family: var(--font-script); overflow-wrap: anywhere }
.quoted b { text-transform: uppercase }
