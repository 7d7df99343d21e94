.egret { fill: white; opacity: 0; pointer-events: none }

@media (prefers-reduced-motion: no-preference) {
  .egret { animation: fly-off 4.5s cubic-bezier(0.3, 0.1, 0.7, 0.8) }
  .wing { animation: flap 0.3s ease-in-out 24 alternate }
}

@keyframes fly-off {
  8%, 75% { opacity: 0.95 }
  to { opacity: 0; translate: 520px -480px; scale: 0.6 }
}

@keyframes flap { to { scale: 1 -0.7 } }
