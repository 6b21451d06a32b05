.world { position: sticky; top: 0; height: 100dvh; display: flex; flex-direction: column; background: var(--deep); color: #dcebf2 }

canvas { flex: 1; min-height: 0; width: 100% }

@media (max-width: 62rem) {
  /* With no box of its own, its parts can stick for the length of the page. */
  .world { display: contents }
  canvas { display: block; height: var(--picture-height) }

  /* While the gazette is open, the picture scrolls away only as far as the city. */
  .pinned { position: sticky; top: calc(var(--banner-height) + var(--city-height) - var(--picture-height)); z-index: 3 }
}
