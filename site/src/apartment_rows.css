.apartments > li { display: grid; grid-template-columns: 10rem minmax(0, 1fr) 16rem; gap: 0.5rem 1rem; align-items: center }
a { color: inherit; font-weight: 600; text-decoration-color: var(--border) }
.whose { display: flex; flex-flow: row wrap; justify-content: end }

@media (max-width: 48rem) {
  .apartments > li { grid-template-columns: auto auto }
  .time { --strip-height: 1.4rem; grid-area: 2 / 1 / 3 / -1 }
}
