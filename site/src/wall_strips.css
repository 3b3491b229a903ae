.strips { --strip-height: 2em; display: grid; gap: 1.2em; margin: 0.5em 0 0; padding: 0; list-style: none }

li { align-items: center; margin: 0 }
li > a { color: inherit; font-size: 1.3em; font-weight: 700; overflow-wrap: anywhere; text-decoration: none }

.whose { display: flex; flex-wrap: wrap; gap: 0.2em 0.6em; align-items: center }
.whose :global(.badge) { height: auto; padding: 0.15em 0.55em; font-size: 0.9em }
.length, .lost { font-size: 1.3em; font-weight: 700; text-align: end; white-space: nowrap }
.lost { color: #ffd666 }

.let { --glow: 0%; color: var(--muted-foreground) }
.let .time { opacity: 0.62 }
.let .lost { color: inherit }

.key, .quiet { color: var(--muted-foreground) }
.key { font-size: 0.85em }
.quiet { margin: auto; font-size: 1.6em }

.overdue { display: flex; gap: 0.6em; align-items: center; padding: 0.5em 1em; border-radius: 0.6em; background: rgb(255 70 90 / 0.16); color: #ffb3ba; font-size: 1.1em }
.overdue b { flex: none }

/* Each row is one line, so the columns widen for long names. */
@media (width > 60rem) {
  .strips {
    grid-auto-rows: minmax(2.3em, 3.2em);
    grid-template-columns: fit-content(30%) fit-content(25%) minmax(0, 1fr) auto auto;
    gap: 0 1em;
    min-height: 0;
    margin: 0;
  }

  li { display: grid; grid-column: 1 / -1; grid-template-columns: subgrid }
  li > a, .whose, .whose > :global(*) { overflow: hidden; text-overflow: ellipsis; white-space: nowrap }
  .whose { flex-wrap: nowrap; min-width: 17.5em }
  .whose :global(.badge) { display: block; flex-shrink: 1 }
  .length, .lost { min-width: 4.3em }
}

@media (max-width: 60rem) {
  li { display: flex; flex-wrap: wrap; gap: 0.5em 1em }
  li > a { flex: 1 }
  .time, .whose { flex-basis: 100%; order: 1 }
  .whose { order: 2 }
}
