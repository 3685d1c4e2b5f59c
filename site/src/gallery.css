.gallery { display: grid; grid-template-columns: repeat(4, minmax(0, 1fr)); gap: 0.125rem; padding-top: 0.6rem; border-top: 1px solid var(--rule) }
button { display: grid; justify-items: center; align-content: start; gap: 0.1rem; padding: 0.35rem 0; border-radius: var(--radius); font-size: 0.8rem; line-height: 1.25 }
button > :global(svg) { width: 80%; height: auto }
button:hover { background: light-dark(#fff5, #fff1) }
button[aria-current] { background: light-dark(#fffa, #fff2); font-weight: 600 }
