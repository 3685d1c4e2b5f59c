/* The heights of the controls are in style.css, which has to leave room for them. */
button { min-width: 44px; touch-action: manipulation; user-select: none }
.main { flex: 1; padding-inline: 0; white-space: nowrap }

/* These have their icons above their words, which leaves Flip the widest on the smallest phone. */
.hurry, .peel { flex: none; flex-direction: column; gap: 0.1rem; width: 3.5rem; padding: 0; font-size: 0.85rem; line-height: 1.1 }

/* If a finger that shifts here began a scroll, the browser would cancel any tap on the wall too. */
.hurry:enabled { touch-action: none }

.keys { margin: 0; font-size: 0.8rem; text-align: center; color: var(--faded) }

@media (hover: none) { .keys { display: none } }
