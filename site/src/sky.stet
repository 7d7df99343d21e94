// The picture: the ladder, the strings and the kites.
import ./game
import ./harmony
import ./kite { KiteShape, KiteString }
import ./ladder { Ladder }
import ./paper { kite_name, paper_of }
import ./scenery { Scenery }
import ./stage { Point, Stage, columns_of, picture_size, top_step }
import ./ties { lead }

var window_size = Window.size()

task follow_window {
  loop {
    await Window.wait_for(["resize"])
    @window_size = Window.size()
  }
}

live rig = game.flight.rig
live size = picture_size(@window_size.0, @window_size.1)

live stage = Stage {
  width: @size.x,
  height: @size.y,
  top: F64(top_step(@rig, game.puzzle.goal.notes)),
  columns: @rig.size(),
}

fn place_of(kite: Int) -> Point {
  Point { x: @stage.x(F64(columns_of(@rig.ties)[kite])), y: @stage.y(F64(@rig.heights[kite])) }
}

pub view Sky() {
  <div class="stage">
    <svg
      viewBox="0 0 {@stage.width} {@stage.height}"
      preserveAspectRatio="xMidYMax meet"
      role="group"
      aria-label="The kites"
    >
      <Scenery stage={@stage} hour={game.puzzle.hour}/>
      <Ladder stage={@stage} heights={@rig.heights} target={game.puzzle.goal.notes}/>
      <Strings/>
      for kite, height in @rig.heights key kite {
        <Kite kite={kite} height={height} place={place_of(kite)}/>
      }
    </svg>
  </div>
}

view Strings() {
  <g class="strings" aria-hidden="true">
    <g class="white"><KiteString from={@stage.hand()} to={place_of(lead)} steps={none}/></g>
    for kite in 1..@rig.size() {
      <g class="string {paper_of(kite).name}">
        <KiteString
          from={place_of(@rig.ties.parent(kite))}
          to={place_of(kite)}
          steps={@rig.rise(kite).abs()}
        />
      </g>
    }
  </g>
}

view Kite(kite: Int, height: Int, place: Point) {
  <g
    class="kite {paper_of(kite).name}"
    transform="translate({place.x} {place.y})"
    role="button"
    tabindex="0"
    aria-label={describe(kite)}
    on.click={game.make(:swing(kite))}
    on.keydown.enter={game.make(:swing(kite))}
    on.keydown.space.prevent={game.make(:swing(kite))}
  >
    <ellipse
      class="reach"
      rx={48.0 * @stage.kite_scale() + 4.0}
      ry={34.0 * @stage.kite_scale() + 4.0}
    />
    <KiteShape note={harmony.note_name(height)} scale={@stage.kite_scale()}/>
  </g>
}

// This gives a screen reader what the picture gives the eye.
fn describe(kite: Int) -> Text {
  name = "{kite_name(kite)}, {harmony.note_name(@rig.heights[kite])}"
  if kite == lead { return "{name}, held from the ground" }

  rise = @rig.rise(kite)
  side = if rise < 0 { "below" } else { "above" }
  "{name}, {rise.abs().with_noun("step", "steps")} {side} {kite_name(@rig.ties.parent(kite))}"
}
