h3 { margin: 0.9rem 0 0.35rem; font-size: 1rem }

.tiles { display: grid; grid-template-columns: repeat(4, 1fr); gap: 0.5rem; margin: 0 }
.morning { --tile: linear-gradient(#1f6391, #36788f) }
.afternoon { --tile: linear-gradient(#144f9c, #2670b3) }
.dusk { --tile: linear-gradient(#33295f, #8a477c) }
.night { --tile: linear-gradient(#0c1638, #1d3665) }
.endless { --tile: linear-gradient(#245c40, #3d7a3a); grid-template-columns: repeat(3, 1fr) }

.tile {
  display: grid;
  grid-template-rows: 1fr;
  justify-content: start;
  text-align: start;
  padding: 0.5rem 0.7rem 0.4rem;
  border: 2px solid transparent;
  border-radius: 0.7rem;
  background: var(--tile) border-box;
  color: var(--cream);
  font-size: 0.9rem;
  line-height: 1.3;
  text-decoration: none;
}

.tile small { color: inherit; opacity: 0.9 }
.tile:hover { filter: brightness(1.15) }
.tile[aria-current] { border-color: var(--gold) }
