.ribbon { float: inline-end; display: grid; place-items: center; width: 2.75rem; height: 2.75rem; margin: -.45rem -.75rem 0 .25rem; padding: 0; color: var(--faded-ink) }
.ribbon :global(svg) { width: 1.6rem; height: 1.6rem; stroke-width: 1.5 }
.ribbon:hover { color: var(--ribbon) }
.ribbon[aria-pressed=true] { background: none; color: var(--ribbon) }
.ribbon[aria-pressed=true] :global(svg) { fill: currentColor }

@media print { .ribbon { display: none } }
