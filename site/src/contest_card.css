.contest { --gap: 0.5rem; align-content: start }
.contest > button { align-self: start; justify-self: start; margin-top: 0.3rem }
.outcome { padding: 0.6rem 0.8rem; border-radius: 0.5rem; background: var(--secondary) }
p { max-width: none; margin: 0 }
