.controls { display: grid; gap: 0.75rem }
.tally { display: grid; grid-template-columns: repeat(3, 1fr); margin: 0; padding-block: 0.6rem; border-block: 1px solid var(--rule) }
.tally div { display: flex; flex-direction: column-reverse }
.tally dt { font-size: 0.8rem; color: var(--faded) }
.tally dd { margin: 0; font: 600 1.7rem/1.15 var(--font-heading); font-variant-numeric: lining-nums tabular-nums }

/* The report keeps its height, so that the buttons never move from under a finger. */
.report { margin: 0; min-height: 3lh }
.buttons { display: flex; gap: 0.5rem }
.buttons button { min-width: 44px; height: 3.25rem; touch-action: manipulation; user-select: none }
.main { flex: 1; padding-inline: 0; font-size: 1.2rem; white-space: nowrap }

/* These have their icons above their words, which leaves Flip the widest on the smallest phone. */
.hurry, .peel { flex: none; flex-direction: column; gap: 0.1rem; width: 3.5rem; padding: 0; font-size: 0.85rem; line-height: 1.1 }
.keys { margin: 0; font-size: 0.8rem; text-align: center; color: var(--faded) }

/* If a finger that shifts here began a scroll, the browser would cancel any tap on the wall too. */
.buttons .hurry:enabled { touch-action: none }

/* In a small window, the buttons have to fit below the wall or beside it. */
@media (max-width: 720px) and (max-height: 720px), (max-height: 400px) {
  .controls { gap: 0.375rem }
  .tally { display: flex; justify-content: space-between; padding-block: 0.2rem }
  .tally div { flex-direction: row; align-items: baseline; gap: 0.4rem }
  .tally dd { font-size: 1.2rem }
  .report { font-size: 0.875rem; line-height: 1.3 }
  .main { gap: 0.25rem; font-size: 1.1rem }
}

@media (hover: none) { .keys { display: none } }
