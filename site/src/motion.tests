fn pose_at(heights: [F64]) -> Pose {
  Pose { kites: heights.map(height => Spot { across: 0.5, height }), top: 30.0 }
}

test "a long dive comes exactly to rest, and never dips to the ground, at any frame rate" {
  per_second = each(20, 60, 240)
  var motion = Motion(pose_at([29.0]))
  for _ in 0..2 * per_second {
    motion.advance(pose_at([1.0]), 1.0 / F64(per_second))
    expect motion.body(0).height.at > 0.4
  }

  expect motion == Motion(pose_at([1.0]))
}

test "kites can be added and taken away" {
  var motion = Motion(pose_at([5.0, 9.0]))
  for pose in [pose_at([5.0, 9.0, 12.0]), pose_at([7.0])] {
    for _ in 0..120 { motion.advance(pose, 1.0 / 60.0) }
    expect motion == Motion(pose)
  }
}
