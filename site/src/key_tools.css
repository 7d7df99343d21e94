/* The tab is short enough to stay under the ground line, clear of the lowest kite. */
.key-tools {
  position: absolute;
  right: 1.1rem;
  bottom: 100%;
  display: flex;
  align-items: center;
  border-radius: 0.8rem 0.8rem 0 0;
  background: inherit;
}

.key-tools > :global(.ghost) { min-height: 2.5rem; padding-block: 0 }

/* This stands in for the buttons' words, where they show only their icons. */
small { color: inherit; font-size: 0.72rem; letter-spacing: 0.08em; text-transform: uppercase }
