// The Reported point field, and the only three things that change which coordinates its text is in.
// An edit isn't one of them, so an edit that changes the drawing's coordinates leaves it outdated.
import ../formats/fitting { Fit }
import ../formats/reported_point { TypedPoint }

pub type PointField {
  pub readonly point: TypedPoint = TypedPoint {},

  // Each typing makes a new entry, even of the same text, so that `restore` can tell them apart.
  entry: Int = 0,
}

pub fn PointField.new() -> PointField { PointField {} }

// What's typed is in the coordinates of the drawing that's showing.
pub fn PointField.enter(edit self, text: Str, fit: Fit) {
  @point = TypedPoint { text, fit }
  @entry += 1
}

// When other path data is opened, a point that was in the old data's coordinates is taken to be in
// the new data's. An outdated one stays where it was.
pub fn PointField.carried(self, from: Fit, to: Fit) -> PointField {
  if @point.fit != from { return self }
  PointField { ..self, point: TypedPoint { ..@point, fit: to } }
}

// Undo and Redo bring back the field as it was at a step, unless something has been typed since.
// Typing is never undone, and the new point didn't take part in that step, so it stays where it is.
pub fn PointField.restore(edit self, saved: PointField) {
  if saved.entry == @entry { self = saved }
}
