.ticked-bar { position: sticky; z-index: 2; bottom: 1rem; display: flex; flex-wrap: wrap; align-items: center; justify-content: center; gap: .4rem .9rem; width: fit-content; max-width: 100%; margin-inline: auto; padding: .6rem 1rem; box-shadow: 0 4px 18px #0003 }
.ticked-bar :global([role=menuitem]) { height: auto; white-space: normal; overflow-wrap: anywhere }

/* A phone has the navigation along the bottom. */
@media (width <= 48rem) {
  .ticked-bar { bottom: 4.25rem; gap: .4rem; padding-inline: .75rem .25rem }
}
