// The height ladder, and the golden lines that it sends across the sky at the target's notes.
import ./harmony
import ./paper { paper_of }
import ./rig { Height }
import ./stage { Stage }
import ./transposition { Key }

const tag_height = 18.0

// `target` goes from its lowest note up. `lit` has the notes that are being played to the listener.
// Without a `last_rung`, the rungs go as high as the stage does.
pub view Ladder(
  stage: Stage,
  in_key: Key,
  heights: [Height],
  target: [Height],
  lit: [Height],
  last_rung: Int?,
) {
  live top = last_rung else stage.top.round().to_int_clamped(1, 1000)
  live half_width = if stage.is_narrow() { 9.0 } else { 15.0 }
  live tag_ys = stage.label_ys(target, tag_height + 1.0)

  <g class="ladder" transform="translate({stage.ladder()} 0)" aria-hidden="true">
    for step in 1..=@top {
      height = Height(step)
      y = stage.y(F64(height))
      name = harmony.note_name(height, key: in_key)
      <g transform="translate(0 {y})">
        <path
          class="rung"
          class.sharp={not harmony.is_white_key(height, key: in_key)}
          d="M {-@half_width} 0 H {@half_width}"
        />
        if lit.has(height) { <path class="lit" d="M 0 0 H {2.0 * stage.width}"/> }
        if target.find(height) is some(i) {
          <TargetLine
            name={name}
            from={-@half_width}
            to={2.0 * stage.width}
            tag_y={@tag_ys[i] - y}
            is_met={heights.has(height)}
          />
        } else {
          <path class="guide" d="M {@half_width} 0 H {2.0 * stage.width}"/>
          if has_label(height, in_key, stage, @tag_ys) {
            <text class="label" x={-@half_width - 24.0}>{name}</text>
          }
        }
      </g>
    }
    for x in [-@half_width, @half_width] key x < 0.0 {
      <path class="pole" d="M {x} {stage.ground() + 14.0} V {stage.y(stage.top) - 12.0}"/>
    }
    for kite, height in heights key kite {
      // Kites that share a note sit side by side on its rung.
      shift = 2 * heights[..kite].count(other => other == height)
        + 1
        - heights.count(other => other == height)
      <circle class="bead {paper_of(kite).name}" cx={4 * shift} cy={stage.y(F64(height))} r="5.5"/>
    }
  </g>
}

// Labels thin out as the rungs get closer, and make way for the target's.
fn has_label(height: Int, key: Key, stage: Stage, tag_ys: [F64]) -> Bool {
  is_clear = tag_ys.all(y => (y - stage.y(F64(height))).abs() > 15.0)
  is_clear
    and harmony.is_white_key(height, key: key)
    and (stage.step() >= 12.0 or harmony.note_name(height, key: key).starts_with("C"))
}

// `tag_y` is how far the tag with its name is below the line.
view TargetLine(name: Str, from: F64, to: F64, tag_y: F64, is_met: Bool) {
  <g class="target" class.met={is_met}>
    <path class="glow" d="M {from} 0 H {to}"/>
    <path class="edge" d="M {from} 0 H {to}"/>
    <path class="line" d="M {from} 0 H {to}"/>
    <path class="thread" d="M {from - 6.0} {tag_y} L {from} 0"/>
    <rect x={from - 43.0} y={tag_y - tag_height / 2.0} width="38" height={tag_height} rx="9"/>
    <text x={from - 24.0} y={tag_y}>{name}</text>
  </g>
}
