figure { display: grid; gap: 0.4rem; margin: 0 }
.charged { --strip-height: 2.75rem }
.as-held { --strip-height: 1.5rem }
