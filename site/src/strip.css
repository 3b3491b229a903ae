.strip {
  position: relative;
  height: var(--strip-height, 1.9rem);
  border-radius: 0.35em;
  background:
    linear-gradient(to left, var(--border) 1px, transparent 1px) 0 0 / var(--day) 100%,
    color-mix(in srgb, var(--foreground) 5%, transparent);
}

.stretch {
  position: absolute;
  inset-block: 0;
  border-radius: 0.3em;
  background: linear-gradient(color-mix(in srgb, var(--holder) 78%, white), var(--holder) 60%);
  box-shadow:
    inset -1px 0 rgb(0 0 0 / 0.35),
    0 0 1em color-mix(in srgb, var(--holder) var(--glow, 15%), transparent);
  color: #0b0f19;
}

/* Time outside working hours fades toward the page, beneath the name and any stripes. */
.off-hours { position: absolute; inset-block: 0; background: color-mix(in srgb, var(--background) 40%, transparent) }

/* A name that doesn't fit wraps below the spacer, and so out of sight. */
.stretch b {
  position: relative;
  display: flex;
  flex-wrap: wrap;
  align-items: center;
  width: calc(100% - 0.3em);
  height: 100%;
  overflow: hidden;
  font-size: 0.82em;
  text-shadow: 0 0 0.3em var(--holder), 0 0 0.3em var(--holder), 0 0 0.6em var(--holder);
  white-space: nowrap;
}

.stretch b::before { content: ""; width: 0.6em; height: 100% }

/* Reassigned time is underlined in the color of whoever held the keys. */
.original { position: absolute; inset: auto 1px -0.34em 0; height: 0.2em; border-radius: 0.1em; background: var(--holder) }

.contested {
  position: absolute;
  inset-block: 0;
  background: repeating-linear-gradient(135deg, rgb(255 255 255 / 0.6) 0 0.25em, rgb(0 0 0 / 0.35) 0 0.33em, transparent 0 0.55em);
}

/* The bright edge is the present. */
.running::after {
  content: "";
  position: absolute;
  inset-block: -0.15em;
  inset-inline-end: -1px;
  width: 3px;
  border-radius: 2px;
  background: var(--foreground);
  box-shadow: 0 0 0.7em 0.15em var(--holder);
}

@media (prefers-reduced-motion: no-preference) {
  .running::after { animation: pulse 2s ease-in-out infinite }
}

@keyframes pulse {
  50% { opacity: 0.35 }
}
