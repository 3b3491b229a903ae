.ranking { display: grid; grid-template-columns: repeat(auto-fit, minmax(11em, 1fr)); gap: 0.9em; margin: 0; padding: 0; list-style: none }

li {
  display: grid;
  gap: 0.55em;
  align-content: space-between;
  margin: 0;
  padding: 0.95em 1.1em;
  border: 1px solid color-mix(in srgb, var(--holder) 28%, transparent);
  border-radius: 0.8em;
  background: linear-gradient(color-mix(in srgb, var(--holder) 11%, transparent), transparent) var(--panel);
}

.leader { border-color: var(--holder); box-shadow: 0 0 1.8em color-mix(in srgb, var(--holder) 28%, transparent) }
.unranked { border-style: dashed; background: none }

h2 { display: flex; gap: 0.5em; align-items: center; min-height: 1.5em; color: var(--holder); font-size: 1.35em; overflow-wrap: anywhere }
.rank { display: grid; flex: none; place-items: center; width: 1.5em; height: 1.5em; border-radius: 0.35em; background: var(--holder); color: #0b0f19 }

p { color: var(--muted-foreground); font-size: 0.95em }
.figure b { color: var(--foreground); font-size: 3.1em; letter-spacing: -0.02em; line-height: 1 }
.over .figure b { color: #ff7a85 }
.unranked .figure b { color: var(--muted-foreground) }
.tally { display: flex; flex-wrap: wrap; gap: 0 0.8em; justify-content: space-between }

.gauge { position: relative; height: 0.45em; border-radius: 1em; background: rgb(255 255 255 / 0.1) }
.gauge i { display: block; height: 100%; border-radius: inherit; background: var(--holder); box-shadow: 0 0 0.7em var(--holder) }
.gauge::after { content: ""; position: absolute; inset-block: -0.25em; inset-inline-start: 66.67%; width: 2px; background: var(--foreground) }

/* A second row would push the strips off the screen, so with over seven crews the cards shrink. */
@media (width > 60rem) {
  .ranking { grid-template-columns: none; grid-auto-columns: minmax(0, 1fr); grid-auto-flow: column; font-size: min(1em, 100vw / var(--cards) / 12.5) }
  .name { display: -webkit-box; overflow: hidden; -webkit-box-orient: vertical; -webkit-line-clamp: 2 }
}

@media (max-width: 48rem) {
  .figure b { display: block; font-size: 2.4em }
}
