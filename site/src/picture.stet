// What the picture shows in this frame, as it follows the scene and the window.
import ./motion { Motion, Pose, Spot }
import ./scene
import ./slack
import ./stage { Point, Stage, columns_of, picture_size, top_step }
import ./ties { lead }

live pose = pose_now()
var motion = Motion(@pose)

var window_size = Window.size()

live size = picture_size(@window_size.0, @window_size.1, scene.is_workshop)

pub live stage = Stage {
  width: @size.x,
  height: @size.y,
  // Only a ladder that grows to fit is eased to its height.
  top: if scene.last_rung is none { @motion.top.at } else { @pose.top },
  columns: @pose.kites.size,
}

fn pose_now() -> Pose {
  rig = scene.rig
  columns = columns_of(rig.ties)
  Pose {
    kites: List.filled_by(rig.size(), kite => Spot {
      across: (F64(columns[kite]) + 0.5) / F64(rig.size()),
      height: scene.heights[kite],
      sag: if kite == lead { 0.4 } else { slack.sag_of(rig, columns, kite) },
    }),
    top: F64(if scene.last_rung is some(rung) { rung + 1 } else { top_step(rig, scene.target) }),
  }
}

pub fn place_of(kite: Int) -> Point {
  body = @motion.body(kite)
  Point {
    x: @stage.x(body.across.at) + 30.0 * @stage.kite_scale() * body.bow(),
    y: @stage.y(body.height.at),
  }
}

// How far the middle of the string that leads to this kite hangs down.
pub fn sag_of(kite: Int) -> F64 { @motion.body(kite).sag.at * @stage.step() }

pub fn lean_of(kite: Int) -> F64 { @motion.body(kite).lean() }

task follow_pose {
  run while @motion != Motion(@pose)

  var last_frame = await Window.next_frame()
  loop {
    now = await Window.next_frame()
    if Window.matches_media("(prefers-reduced-motion: reduce)") {
      @motion = Motion(@pose)
    } else {
      // A hidden tab gets no frames, so a long gap counts as a short one.
      @motion.advance(@pose, min(now - last_frame, 50.0) / 1000.0)
    }

    last_frame = now
  }
}

task follow_window {
  loop {
    await Window.wait_for(["resize"])
    @window_size = Window.size()
  }
}
