// Shows what a swing would do: the line that it mirrors in, and an outline where each kite lands.
import ./harmony
import ./kite { wing }
import ./paper { paper_of }
import ./picture { place_of }
import ./rig { Rig }
import ./scene
import ./stage { Point }

pub view Preview(rig: Rig, head: Int) {
  live pivot = place_of(rig.ties.parent(head))
  live branch =
    List.filled_by(rig.size(), kite => kite).filter(kite => rig.ties.is_in_branch(kite, head))
  live far_end = (@branch.map(kite => place_of(kite).x).max() else @pivot.x) + 60.0

  <g class="preview" aria-hidden="true">
    <path class="mirror" d="M {@pivot.x} {@pivot.y} H {@far_end}"/>
    for kite in @branch {
      from = landing_place(rig, rig.ties.parent(kite), head)
      to = landing_place(rig, kite, head)
      <path class="cord {paper_of(kite).name}" d="M {from.x} {from.y} L {to.x} {to.y}"/>
    }
    for kite in @branch {
      <Outline kite={kite} height={rig.landing(kite, head)} place={landing_place(rig, kite, head)}/>
    }
  </g>
}

// A kite that would go under the ground is shown on it.
fn landing_place(rig: Rig, kite: Int, head: Int) -> Point {
  Point { x: place_of(kite).x, y: picture.stage.y(F64(max(rig.landing(kite, head), 0))) }
}

view Outline(kite: Int, height: Int, place: Point) {
  <g
    class="outline {paper_of(kite).name}"
    class.grounded={height < 1}
    transform="translate({place.x} {place.y})"
  >
    <path d={wing} transform="scale({picture.stage.kite_scale()})"/>
    <text>
      if height < 1 { "✕" } else { {harmony.note_name(height, key: scene.key)} }
    </text>
  </g>
}
