.key-card {
  display: grid;
  grid-template-columns: minmax(0, 1fr) auto;
  gap: 0.9rem;
  align-content: space-between;
  align-items: center;
  border-top: 4px solid var(--holder);
}

.key-card > * { margin: 0 }
h3 { font-size: 1.3rem; overflow-wrap: anywhere }
.paused, .handoff-note, .actions, .more { grid-column: 1 / -1 }
.paused { font-weight: 600 }
.more { color: var(--muted-foreground); text-align: center }

/* These are pressed with a thumb, often in a glove. */
.actions { display: flex; gap: 0.6rem }
.actions > :global(button) { flex: 1; min-height: 3rem; font-size: 1rem }

.face { display: grid; padding: 0.5rem 0.85rem; border-radius: 0.5rem; background: #0b0f19; text-align: center }
.face b { color: #ffd666; font: 700 1.55rem / 1.15 ui-monospace, "Liberation Mono", monospace }
.face small { color: #aab4c8 }
.face.stopped b { color: #dde3ee }
.face.over b { color: #ff7a85 }

.handoff-note { max-width: none; margin: 0; padding: 0.6rem 0.8rem; border-radius: 0.5rem; background: var(--secondary) }
.urgent { background: var(--destructive-soft); color: var(--destructive) }
