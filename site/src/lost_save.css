.lost-save { order: 2; width: 100%; display: flex; align-items: center; justify-content: space-between; gap: 8px; margin-top: 4px; padding: 1px 2px 1px 10px; font-size: 0.82rem; line-height: 1.15 }
.lost-save button { flex: none }

/* Where it fits, the news takes the title's place, so that a laptop still needs no scrolling. */
@media (min-width: 820px) {
  .lost-save { order: 0; flex: 1; margin: 0 }
}
