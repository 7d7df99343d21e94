// The drawings of a flute kite and of a string.
import ./stage { Point }

// This is the leaf shape of a Vietnamese diều sáo, 100 units wide and centered on its note.
pub const wing = "M -50 6 Q -32 -14 0 -14 Q 32 -14 50 6 Q 30 7 18 11 Q 0 16 -18 11 Q -30 7 -50 6 Z"

pub view KiteShape(note: Str, scale: F64, is_humming: Bool) {
  <g transform="scale({scale})">
    <g class="sway">
      <g class="tail">
        <path class="streamer" d="M 0 22 q 12 10 6 20 t 14 20 M 0 22 q 20 4 20 16 t 18 12"/>
        <path class="paper" d="M 0 13 C -20 16 -16 32 0 22 C 16 32 20 16 0 13 Z"/>
      </g>
      if is_humming {
        <path
          class="hum"
          d="M -23 -29 q -5 7 0 14 M -30 -33 q -8 11 0 20 M 23 -29 q 5 7 0 14 M 30 -33 q 8 11 0 20"
        />
      }
      <path class="spar" d="M 0 -12 V -30"/>
      <rect class="flute" x="-17" y="-21" width="34" height="6" rx="3"/>
      <rect class="flute" x="-12" y="-26.5" width="24" height="5" rx="2.5"/>
      <rect class="flute" x="-8" y="-31" width="16" height="4" rx="2"/>
      <path class="paper" d={wing}/>
      <path class="tips" d="M -50 6 Q -40 -5 -27 -10 Q -32 0 -27 8.5 Q -36 6.5 -50 6 Z"/>
      <path class="tips" d="M 50 6 Q 40 -5 27 -10 Q 32 0 27 8.5 Q 36 6.5 50 6 Z"/>
      <path class="ribs" d="M -20 -12 Q -25 0 -20 10 M 20 -12 Q 25 0 20 10"/>
    </g>
  </g>
  <text class="note" y="1" font-size={max(14.0 * scale, 11.0)}>{note}</text>
}

// `steps` is the interval that the string spans.
pub view KiteString(from: Point, to: Point, sag: F64, steps: Int?) {
  live middle = Point { x: (from.x + to.x) / 2.0, y: (from.y + to.y) / 2.0 }
  live curve = "M {from.x} {from.y} Q {@middle.x} {@middle.y + 2.0 * sag} {to.x} {to.y}"

  <path class="shadow" d={@curve}/>
  <path class="cord" d={@curve}/>
  if steps is some(count) {
    <g class="interval" transform="translate({@middle.x} {@middle.y + sag})">
      <circle r="9.5"/>
      <text>{count}</text>
    </g>
  }
}
