.welcome { display: grid; align-content: center; align-items: center; gap: 2rem 5rem; min-height: 100dvh; max-width: 60rem; margin-inline: auto; padding: 2rem 1rem }
.pitch { text-align: center }
.headline { margin: 0 0 .75rem; font: 600 clamp(1.6rem, 4vw, 2.3rem)/1.15 var(--font-heading) }
.display { display: none }

@media (width >= 50rem) {
  .welcome { grid-template-columns: 1fr 24rem }
  .display { display: grid; grid-template-columns: 11.5rem 11.5rem; justify-content: center; margin-block-end: 2.5rem }
  .display > :global(:first-child) { rotate: -7deg; translate: 1rem .5rem }
  .display > :global(:last-child) { rotate: 5deg; translate: -.5rem 0 }
}
