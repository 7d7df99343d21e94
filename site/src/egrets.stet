// When the chord is found, egrets rise from the field and fly off.
import ./stage { Stage }

const flock = 9

pub view Egrets(stage: Stage) {
  <g aria-hidden="true">
    for bird in 0..flock {
      // Stepping by a number that shares no factor with the flock's scatters their take-offs.
      turn = bird * 4 % flock
      <g transform="translate({stage.x(F64(bird) / F64(flock)) - 90.0} {stage.ground() + 14.0})">
        <g class="egret" style.animation-delay="{300 + 130 * turn}ms">
          <path
            class="body"
            d="M -20 3 L -9 1 Q -2 -3 5 -1 Q 8 -6 12 -4 L 19 -3 L 12 -1 Q 8 6 -8 3 Z"
          />
          <path
            class="wing"
            style.animation-delay="{-90 * turn}ms"
            d="M -6 0 Q -9 -12 -15 -20 Q 2 -16 4 0 Z"
          />
        </g>
      </g>
    }
  </g>
}
