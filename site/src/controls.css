button { min-height: 2.6rem; white-space: nowrap }
button:enabled { color: inherit }

.stars { color: rgb(255 255 255 / 0.6); letter-spacing: 0.1em; white-space: nowrap }
.earned { color: var(--gold) }

.panel { width: min(54rem, 100% - 1rem); max-width: none; background: #10202b }
header { display: flex; justify-content: space-between; align-items: start }
h2 { margin: 0; font: 600 1.5rem var(--font-heading) }
.subtitle { margin: 0 }
