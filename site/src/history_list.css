.history { margin: 0; padding: 0; list-style: none }

li {
  position: relative;
  display: grid;
  gap: 0.1rem;
  margin: 0 0.3rem;
  padding-block-end: 1rem;
  padding-inline-start: 1.2rem;
  border-inline-start: 2px solid var(--border);
  overflow-wrap: anywhere;
}

li:last-child { border-color: transparent }

li::before {
  content: "";
  position: absolute;
  inset-block-start: 0.3rem;
  inset-inline-start: calc(-0.35rem - 1px);
  width: 0.7rem;
  height: 0.7rem;
  border-radius: 50%;
  background: var(--holder);
  box-shadow: 0 0 0 0.3rem var(--background);
}

p { margin: 0; font-weight: 500 }
