.move-out { max-width: 48rem }
.columns { --column-width: 13rem; --gap: 1rem }

.job { display: grid; grid-template-columns: 11rem 1fr 11rem; gap: 0.5rem 0.75rem; align-items: center; min-height: 2.3rem }
.job > div > input { width: 100% }

@media (max-width: 40rem) {
  .job { grid-template-columns: 1fr 10rem }
  .job label { grid-column: 1 / -1 }
}
