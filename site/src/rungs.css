.switch { fill: transparent; cursor: pointer; outline: none; -webkit-tap-highlight-color: transparent }
.switch:focus-visible { stroke: white; stroke-width: 2 }

@media (hover: hover) {
  .switch:hover { fill: rgb(255 210 87 / 0.35) }
}
