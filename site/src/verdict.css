.verdict { display: grid; gap: 0.5rem; padding-top: 0.75rem; border-top: 1px solid var(--rule); outline: none }
.verdict h3 { margin: 0; font: 600 1.4rem/1.2 var(--font-heading) }
.verdict p { margin: 0 }
.onward { margin-top: 0.25rem }
.onward button { flex: 1; font-size: 1.05rem }

.stars, .stars span { display: inline-flex; gap: 0.1em }
.stars :global(svg) { width: 1em; height: 1em; color: var(--faded); stroke-width: 1.25 }
.earned :global(svg) { color: #a86f0c; fill: #f0bd3e }
.verdict .stars { font-size: 2rem }
.verdict .earned { animation: pop 0.35s 0.1s backwards }
.verdict .earned:nth-child(2) { animation-delay: 0.28s }
.verdict .earned:nth-child(3) { animation-delay: 0.46s }

.honors { display: flex; align-items: center; gap: 0.75rem }
.sure-hand { padding: 0 0.5em; border-radius: 1em; font-size: 0.85em; font-weight: 600; white-space: nowrap; color: #3b2604; background: #f0bd3e }

@keyframes pop { from { scale: 0 } 70% { scale: 1.3 } }
