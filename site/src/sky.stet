// The picture: the ladder, the strings and the kites.
import icons { Icon }
import ./egrets { Egrets }
import ./game
import ./hands
import ./harmony
import ./keys
import ./kite { KiteShape, KiteString }
import ./ladder { Ladder }
import ./narrator { describe_kite }
import ./paper { paper_of }
import ./picture { lean_of, place_of, sag_of }
import ./preview { Preview }
import ./rungs { Rungs }
import ./scene
import ./scenery { Scenery }
import ./sound
import ./stage { Point }
import ./ties { lead }
import ./tugging
import ./workshop

live rig = scene.rig
live stage = picture.stage

// How far the ring round a kite is from its middle.
live ring = Point { x: 48.0 * @stage.kite_scale() + 4.0, y: 34.0 * @stage.kite_scale() + 4.0 }

pub view Sky() {
  <div class="stage">
    <svg
      viewBox="0 0 {@stage.width} {@stage.height}"
      preserveAspectRatio="xMidYMax meet"
      role="group"
      aria-label="The kites"
      on.pointermove={scene.drag(event, @stage.pixels_per_step(event.width, event.height))}
      on.pointerup={scene.release(event)}
      on.pointercancel={scene.drop()}
    >
      <Scenery stage={@stage} hour={scene.hour}/>
      if scene.is_solved { <Egrets stage={@stage}/> }
      <Ladder
        stage={@stage}
        in_key={scene.key}
        heights={@rig.heights}
        target={scene.target}
        lit={sound.spelled else []}
        last_rung={scene.last_rung}
      />
      if scene.is_workshop { <Rungs stage={@stage}/> }
      if scene.aimed_at is some(head) { <Preview rig={@rig} head={head}/> }
      <Strings/>
      for kite, height in @rig.heights key kite {
        if scene.is_workshop {
          <KiteInWorkshop kite={kite} height={height}/>
        } else {
          <KiteInPlay kite={kite} height={height}/>
        }
      }
    </svg>
    if not sound.is_awake and not sound.is_muted {
      <button class="invitation primary" class.beside-keys={scene.has_keys} on.click={sound.wake()}>
        <Icon name={icons.wind}/>
        "Hear the kites hum"
      </button>
    }
  </div>
}

view Strings() {
  <g class="strings" aria-hidden="true">
    <g class="white">
      <KiteString from={@stage.hand()} to={place_of(lead)} sag={sag_of(lead)} steps={none}/>
    </g>
    for kite in 1..@rig.size() {
      <g class="string {paper_of(kite).name}" class.untied={scene.mode == :choosing_parent(kite)}>
        <KiteString
          from={place_of(@rig.ties.parent(kite))}
          to={place_of(kite)}
          sag={sag_of(kite)}
          steps={@rig.rise(kite).abs()}
        />
      </g>
    }
  </g>
}

view KiteInPlay(kite: Int, height: Int) {
  <Kite
    kite={kite}
    height={height}
    place={place_of(kite)}
    class.hinted={hinted_kite() == kite}
    on.pointerenter={if not event.touch { hands.point_at(kite) }}
    on.pointerleave={if not event.touch { hands.leave(kite) }}
    on.focus={hands.point_at(kite)}
    on.blur={hands.leave(kite)}
    on.pointerdown={hands.grab(kite, event)}
    // With this handler, the kite keeps the pointer while it's dragged.
    on.pointermove={}
    on.click={hands.click(kite, event)}
    on.keydown.enter={if not event.repeat { hands.pick(kite) }}
    on.keydown.space.prevent={if not event.repeat { hands.pick(kite) }}
  />
}

view KiteInWorkshop(kite: Int, height: Int) {
  <Kite
    kite={kite}
    height={height}
    place={place_of(kite)}
    aria-current={if workshop.chosen == kite { "true" }}
    class.chosen={workshop.chosen == kite and workshop.mode == :idle}
    on.pointerdown={tugging.grab(kite, event)}
    on.pointermove={}
    on.click={tugging.pick(kite)}
    on.keydown.enter={if not event.repeat { tugging.pick(kite) }}
    on.keydown.space.prevent={if not event.repeat { tugging.pick(kite) }}
    // The key goes on to the page, which moves whichever kite is chosen.
    on.keydown={if keys.steps_for(event) is not none { workshop.choose(kite) }}
  />
}

view Kite(kite: Int, height: Int, place: Point, ...g) {
  <g
    class="kite {paper_of(kite).name}"
    transform="translate({place.x} {place.y}) rotate({lean_of(kite)})"
    class.offered={scene.is_offered(kite)}
    role="button"
    tabindex="0"
    aria-label={describe_kite(kite)}
    ...
  >
    <ellipse class="ring" rx={@ring.x} ry={@ring.y}/>
    // A near miss counts as a tap, but only within the kite's own column.
    <ellipse class="reach" rx={min(@ring.x, @stage.column_width() / 2.0)} ry={@ring.y}/>
    <KiteShape
      note={harmony.note_name(height, key: scene.key)}
      scale={@stage.kite_scale()}
      is_humming={sound.is_on and sound.spelled is none}
    />
  </g>
}

// The kite to pick next, for a player who's following a hint.
fn hinted_kite() -> Int? {
  :next(move, _) = try game.hint else return none
  match (move, game.mode) {
    (:swing(kite), :idle) => kite
    (:retie(kite, parent), :choosing_parent(head)) => if head == kite { parent } else { none }
    (:retie(kite, _), _) => kite
    else => none
  }
}
