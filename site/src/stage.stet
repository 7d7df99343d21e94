// Where things go in the picture.
import ./layouts { room_between_bars }
import ./reach { highest_reach, no_swing_lifts }
import ./rig { Height, Rig }
import ./ties { Ties, lead }

// Lengths are in the picture's own units. `top` is the highest step that's in view.
pub data Stage { width: F64, height: F64, top: F64, columns: Int }

pub data Point { x: F64, y: F64 }

// The strip of field that shows below the ground line, and the room above the top step.
const foreground = 52.0
const headroom = 22.0

// Fits the picture to what the bars leave of a window. It's magnified on a large screen, and only
// shrunk on a very short one, so that its labels can be read.
pub fn picture_size(window_width: Int, window_height: Int, is_workshop: Bool) -> Point {
  height = F64(room_between_bars(window_width, window_height, is_workshop))
  zoom = height / height.clamp(360.0, 620.0)
  Point { x: (F64(window_width) / zoom).clamp(340.0, 1240.0).round(), y: (height / zoom).round() }
}

// This goes by the picture's own width, and not by the window's layout.
pub fn Stage.is_narrow(self) -> Bool { @width < 700.0 }

pub fn Stage.ground(self) -> F64 { @height - foreground }

pub fn Stage.step(self) -> F64 { (@ground() - headroom) / @top }

pub fn Stage.y(self, height: F64) -> F64 { @ground() - height * @step() }

// Where each note's label goes, from the lowest up. It's level with its rung, unless that would
// put two within `gap` of each other, and then they share the shift.
pub fn Stage.label_ys(self, notes: [Height], gap: F64) -> List<F64> {
  rungs = notes.map(note => @y(F64(note)))
  var raised = copy rungs, lowered = copy rungs
  for i in 1..rungs.size { raised[i] = min(rungs[i], raised[i - 1] - gap) }
  for i in reverse 1..rungs.size { lowered[i - 1] = max(rungs[i - 1], lowered[i] + gap) }
  List.filled_by(rungs.size, i => (raised[i] + lowered[i]) / 2.0)
}

// The picture is scaled to fit a box of this many pixels.
pub fn Stage.pixels_per_step(self, width: F64, height: F64) -> F64 {
  @step() * min(width / @width, height / @height)
}

// The middle of the ladder.
pub fn Stage.ladder(self) -> F64 {
  if @is_narrow() { 56.0 } else { 92.0 }
}

pub fn Stage.flyer_scale(self) -> F64 {
  if @is_narrow() { 0.62 } else { 1.0 }
}

// The hand that holds the line.
pub fn Stage.hand(self) -> Point {
  if @is_narrow() { return Point { x: @ladder() + 44.0, y: @ground() - 4.0 } }
  Point { x: @ladder() + 112.0, y: @ground() - 24.0 }
}

fn Stage.first_column(self) -> F64 {
  if @is_narrow() { 78.0 } else { @ladder() + @width * 0.16 }
}

// On a narrow stage a kite can be wider than its column, so the last one needs more of a margin.
pub fn Stage.column_width(self) -> F64 {
  margin = if @is_narrow() { 16.0 } else { 12.0 }
  (@width - margin - @first_column()) / F64(@columns)
}

// `across` runs from 0 at the start of the first column to 1 at the end of the last.
pub fn Stage.x(self, across: F64) -> F64 {
  @first_column() + across * F64(@columns) * @column_width()
}

pub fn Stage.kite_scale(self) -> F64 { (@column_width() / 100.0).clamp(0.66, 1.3) }

// Gives each kite a column of its own, with every branch together and downwind of its parent.
// Small branches come first, so that strings pass as few kites as they can.
pub fn columns_of(ties: Ties) -> List<Int> {
  var columns = List.filled(ties.size(), 0)
  for column, kite in in_order(ties, lead) { columns[kite] = column }
  columns
}

fn in_order(ties: Ties, head: Int) -> List<Int> {
  var branches = List<List<Int>>()
  for kite in 1..ties.size() {
    if ties.parent(kite) == head { branches.push(in_order(ties, kite)) }
  }

  var order: List<Int> = [head]
  for branch in branches.sorted_by(branch => branch.size) { order.extend(branch) }
  order
}

// The ladder is tall enough for the target and for anywhere that swings could take a kite. Swings
// don't change that, so the picture holds still until a retie.
pub fn top_step(rig: Rig, target: [Height]) -> Int {
  claim every height in rig.heights { height < result }
  claim every note in target { note < result }

  // It's ready for the next swing too, so a preview fits.
  claim every kite in 0..rig.size() { no_swing_lifts(rig, kite, above: result - 1) }

  var top: Int = max(target.max() else 1, 20)
  for kite in 0..rig.size() { top = max(top, highest_reach(rig, kite)) }
  top + 1
}
