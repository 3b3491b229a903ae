figure { display: grid; gap: 0.4rem; margin: 1.25rem 0 }
.charged { --strip-height: 2.75rem }
.as-held { --strip-height: 1.5rem }

.details { display: grid; grid-template: auto 1fr / minmax(0, 1fr) 23rem; column-gap: 2.5rem; margin-top: 2.25rem }
.details > .stack { --gap: 1.25rem; grid-area: 1 / 1 / 3; align-content: start }
.keys:has(> :global(*)) { margin-bottom: 1.75rem }
.details > section { margin: 0 }

@media (max-width: 66rem) {
  .details { display: block }
  .details > .stack { margin-bottom: 1.75rem }
}
