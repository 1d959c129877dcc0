.chapter-title { min-width: 0; font: 600 1.15rem/1.25 var(--font-heading); overflow-wrap: anywhere }
