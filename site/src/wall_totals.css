.totals { display: flex; flex-flow: row wrap; gap: 0.8em 2.6em; margin: 0 }
.totals > div { display: block }
dt { color: var(--muted-foreground); font-size: 0.9em }
dd { margin: 0; font-size: 2.1em; font-weight: 700 }
.money dd { color: #ffd666 }

@media (max-width: 48rem) {
  dd { font-size: 1.5em }
}
