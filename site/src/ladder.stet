// The height ladder, and the golden lines that it sends across the sky at the target's notes.
import ./harmony
import ./paper { paper_of }
import ./rig { Height }
import ./stage { Stage }

// `lit` has the notes that are being played to the listener.
pub view Ladder(stage: Stage, heights: [Height], target: [Height], lit: [Height]) {
  live top = stage.top.round().to_int_clamped(1, 1000)
  live half_width = if stage.is_narrow() { 9.0 } else { 15.0 }

  <g class="ladder" transform="translate({stage.ladder()} 0)" aria-hidden="true">
    for step in 1..=@top {
      height = Height(step)
      <g transform="translate(0 {stage.y(F64(height))})">
        <path
          class="rung"
          class.sharp={not harmony.is_white_key(height)}
          d="M {-@half_width} 0 H {@half_width}"
        />
        if lit.has(height) { <path class="lit" d="M 0 0 H {2.0 * stage.width}"/> }
        if target.has(height) {
          <TargetLine
            height={height}
            from={-@half_width}
            to={2.0 * stage.width}
            is_met={heights.has(height)}
          />
        } else {
          <path class="guide" d="M {@half_width} 0 H {2.0 * stage.width}"/>
          if has_label(height, stage.step(), target) {
            <text class="label" x={-@half_width - 24.0}>{harmony.note_name(height)}</text>
          }
        }
      </g>
    }
    for x in [-@half_width, @half_width] key x < 0.0 {
      <path class="pole" d="M {x} {stage.ground() + 14.0} V {stage.y(stage.top) - 12.0}"/>
    }
    for kite, height in heights key kite {
      // Kites that share a note sit side by side on its rung.
      shift = 2 * heights[..kite].count(other => other == height)
        + 1
        - heights.count(other => other == height)
      <circle class="bead {paper_of(kite).name}" cx={4 * shift} cy={stage.y(F64(height))} r="5.5"/>
    }
  </g>
}

// Labels thin out as the rungs get closer, and make way for the target's.
fn has_label(height: Int, step: F64, target: [Height]) -> Bool {
  is_clear = target.all(note => F64((note - height).abs()) * step > 15.0)
  is_clear
    and harmony.is_white_key(height)
    and (step >= 12.0 or harmony.note_name(height).starts_with("C"))
}

view TargetLine(height: Int, from: F64, to: F64, is_met: Bool) {
  <g class="target" class.met={is_met}>
    <path class="glow" d="M {from} 0 H {to}"/>
    <path class="edge" d="M {from} 0 H {to}"/>
    <path class="line" d="M {from} 0 H {to}"/>
    <rect x={from - 43.0} y="-9" width="38" height="18" rx="9"/>
    <text x={from - 24.0}>{harmony.note_name(height)}</text>
  </g>
}
