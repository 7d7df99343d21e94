p { margin: 1rem 0 0 }
ul { display: grid; grid-template-columns: repeat(auto-fill, minmax(min(15rem, 100%), 1fr)); gap: 0.5rem; margin: 1rem 0 0; padding: 0; list-style: none }
li { display: grid; margin: 0 }

.idea {
  display: grid;
  grid-template-columns: 1fr auto;
  gap: 0 0.5rem;
  padding: 0.5rem 0.7rem;
  border-radius: 0.7rem;
  background: linear-gradient(#245c40, #3d7a3a);
  color: var(--cream);
  font-size: 0.9rem;
  line-height: 1.3;
  text-align: start;
}

.idea:hover { filter: brightness(1.15) }
.idea small { grid-column: 1 / 3; color: inherit; opacity: 0.9 }
