.help { display: grid; grid-template-columns: 3fr 2fr; gap: 0 2.5rem }
h3 { margin: 1rem 0 0.2rem; color: var(--gold); font-size: 1.1rem }
p { margin: 0 }
.keys h3 { margin-top: 0 }
.keys p { margin-bottom: 0.6rem }
