.morning {
  --zenith: #1f6391; --midair: #559cba; --horizon: #f7dcae; --light: #fff2c9;
  --far: #7aa6b2; --near: #4f8790; --trees: #2f6559;
  --paddy: #8dbb5a; --water: #cfe2c4; --close: #5c9a45; --rice: #3d7a3a; --clouds: 0.17;
}

.afternoon {
  --zenith: #144f9c; --midair: #3b88c9; --horizon: #b6e0ea; --light: #fffbe6;
  --far: #6aa3c0; --near: #3f8580; --trees: #236041;
  --paddy: #b5c24c; --water: #a5d5e2; --close: #7fa334; --rice: #5a7f26; --clouds: 0.24;
}

.dusk {
  --zenith: #262358; --midair: #8a477c; --horizon: #fb9c5b; --light: #ffcf8f;
  --far: #97587a; --near: #5f3b66; --trees: #33264a;
  --paddy: #6c6a3e; --water: #e39a68; --close: #424a33; --rice: #2a3326; --clouds: 0.09;
}

.night {
  --zenith: #060b22; --midair: #122450; --horizon: #35587f; --light: #dfe9ff;
  --far: #223c63; --near: #172b4b; --trees: #0c1b2e;
  --paddy: #2b565b; --water: #4d7396; --close: #1b3e44; --rice: #0c2226; --clouds: 0.04;
}

.scenery { pointer-events: none }
stop, path, rect, circle, g { transition: stop-color 1.5s, fill 1.5s, stroke 1.5s, opacity 1.5s, translate 1.5s }

.zenith { stop-color: var(--zenith) }
.midair { stop-color: var(--midair) }
.horizon { stop-color: var(--horizon) }
.light { stop-color: var(--light) }
.disc { fill: var(--light); opacity: 0.85 }
.cloud { fill: white; opacity: var(--clouds) }
.star { fill: white; opacity: 0.7 }
.firefly { fill: #e9ff9b }
.nightly { opacity: 0 }
.night .nightly { opacity: 1 }

.far { fill: var(--far) }
.near { fill: var(--near) }
.trees { fill: var(--trees) }
.paddy { fill: var(--paddy) }
.water { fill: var(--water) }
.close { fill: var(--close) }
.rice { fill: none; stroke: var(--rice); stroke-width: 1.3; stroke-linecap: round; opacity: 0.6 }

.flyer { color: #232a33; fill: currentColor }
.night .flyer { color: #04070d }
.limb { fill: none; stroke: currentColor; stroke-linecap: round; stroke-linejoin: round }
.horn { fill: #d9d0b8 }
.hat { fill: var(--bamboo) }
.shirt { fill: #c9513f }

@media (prefers-reduced-motion: no-preference) {
  .night .firefly { animation: glimmer 2.6s ease-in-out infinite alternate }
}

@keyframes glimmer { from { opacity: 0; translate: -6px 3px } to { opacity: 1; translate: 6px -5px } }
