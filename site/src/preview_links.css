.previews .person { gap: .5rem; padding: .2rem .9rem .2rem .2rem; border: 1px solid var(--border); border-radius: 2rem; background: var(--card); color: inherit; text-decoration: none }
.previews .person:hover { border-color: var(--primary) }
