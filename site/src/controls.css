.controls { display: grid; gap: 0.75rem }
.tally { display: grid; grid-template-columns: repeat(3, 1fr); margin: 0; padding-block: 0.6rem; border-block: 1px solid var(--rule) }
.tally div { display: flex; flex-direction: column-reverse }
.tally dt { font-size: 0.8rem; color: var(--faded) }
.tally dd { margin: 0; font: 600 1.7rem/1.15 var(--font-heading); font-variant-numeric: lining-nums tabular-nums }

/* The report keeps its height, so that the buttons never move from under a finger. */
.report { margin: 0; min-height: 3lh }
.buttons { display: flex; gap: 0.5rem }
.buttons button { height: 3.25rem; touch-action: manipulation; user-select: none }
.main { flex: 1; font-size: 1.2rem }
.keys { margin: 0; font-size: 0.8rem; text-align: center; color: var(--faded) }

/* If a finger that shifts here began a scroll, the browser would cancel any tap on the wall too. */
.buttons .hurry:enabled { touch-action: none }

@media (hover: none) { .keys { display: none } }
