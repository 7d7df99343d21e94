// The picture: the ladder, the strings and the kites.
import ./harmony
import ./kite { KiteShape, KiteString }
import ./ladder { Ladder }
import ./paper { paper_of }
import ./puzzle { Hour }
import ./rig { Height, Rig }
import ./scenery { Scenery }
import ./stage { Point, Stage, columns_of, picture_size, top_step }
import ./ties { lead }

var window_size = Window.size()

task follow_window {
  loop {
    await Window.wait_for(["resize"])
    @window_size = Window.size()
  }
}

pub view Sky(rig: Rig, target: [Height], hour: Hour) {
  live size = picture_size(@window_size.0, @window_size.1)
  live stage = Stage {
    width: @size.x,
    height: @size.y,
    top: F64(top_step(rig, target)),
    columns: rig.size(),
  }

  live columns = columns_of(rig.ties)
  live places = List.filled_by(rig.size(), kite => Point {
    x: @stage.x(F64(@columns[kite])),
    y: @stage.y(F64(rig.heights[kite])),
  })

  <div class="stage">
    <svg
      viewBox="0 0 {@stage.width} {@stage.height}"
      preserveAspectRatio="xMidYMax meet"
      role="group"
      aria-label="The kites"
    >
      <Scenery stage={@stage} hour={hour}/>
      <Ladder stage={@stage} heights={rig.heights} target={target}/>
      <g class="white" aria-hidden="true">
        <KiteString from={@stage.hand()} to={@places[lead]} steps={none}/>
      </g>
      for kite in 1..rig.size() {
        <g class="string {paper_of(kite).name}" aria-hidden="true">
          <KiteString
            from={@places[rig.ties.parent(kite)]}
            to={@places[kite]}
            steps={rig.rise(kite).abs()}
          />
        </g>
      }
      for kite, place in @places key kite {
        <g class="kite {paper_of(kite).name}" transform="translate({place.x} {place.y})">
          <KiteShape note={harmony.note_name(rig.heights[kite])} scale={@stage.kite_scale()}/>
        </g>
      }
    </svg>
  </div>
}
