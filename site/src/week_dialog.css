form { gap: 0.5rem }
.day { display: grid; grid-template-columns: 7.25rem minmax(0, 1fr) minmax(0, 1fr); gap: 0.4rem; align-items: center; min-height: 2.25rem }
.day input[type="time"] { width: 100%; min-width: 0 }

/* A phone has no room for the times beside the day. */
@media (max-width: 30rem) {
  .day { grid-template-columns: minmax(0, 1fr) minmax(0, 1fr) }
  .day > label:has(:checked) { grid-column: 1 / -1 }
}
