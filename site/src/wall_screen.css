/* Everything on the wall is sized in ems, so it grows with the screen. */
.wall {
  --glow: 55%;
  --panel: rgb(255 255 255 / 0.035);
  display: flex;
  flex-direction: column;
  gap: 1.1em;
  max-width: none;
  min-height: 100dvh;
  padding: 1.3em 2em 0;
  background: radial-gradient(90% 60% at 50% 0, #131c33, transparent) #060810;
  color: var(--foreground);
  font-size: max(12px, min(1vw, 1.7vh));
  font-variant-numeric: tabular-nums;
  line-height: 1.25;
}

header { display: flex; flex-wrap: wrap; gap: 1em 2em; align-items: center; justify-content: space-between }
h1 { font-size: 2.3em }
hgroup { flex: 1 1 18em; min-width: 0 }
hgroup p { max-width: 100%; min-width: 0; font-size: 1.05em; line-height: 1.4 }

.lamp { margin-inline-end: 0.4em; color: var(--success); font-weight: 700; letter-spacing: 0.1em; text-shadow: 0 0 0.8em; text-transform: uppercase }
.lamp.replaying { color: var(--warning) }

footer {
  position: sticky;
  bottom: 0;
  display: flex;
  flex-wrap: wrap;
  gap: 0.4rem 1rem;
  align-items: center;
  margin-top: auto;
  padding-block: 0.5rem;
  background: #060810;
  font-size: 0.9rem;
}

footer select { width: auto }

/* Nobody scrolls a wall, so on a TV it's just as tall as the screen, and the strips close up to fit. */
@media (width > 60rem) and (min-height: 44rem) {
  .wall { height: 100dvh }
  h1 { overflow: hidden; text-overflow: ellipsis; white-space: nowrap }
}

@media (max-width: 48rem) {
  .wall { padding: 1.2em 1em 0; font-size: 14px }
}
