.person { padding-block: .35rem }
.actions { flex-wrap: nowrap }

/* On a phone each row is a card, and its buttons need a line of their own. */
main :global(td:has(.actions)), main :global(td:nth-child(2)) { grid-column: 1 / -1; flex-basis: 100% }
