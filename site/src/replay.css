.replay { display: flex; flex: 1 1 20rem; gap: 0.8rem; align-items: center }
.replay input { flex: 1; min-width: 0 }
.replay button { min-width: 6rem }

@media (max-width: 48rem) {
  .replay { order: -1 }
}
