// What lasts until a reload: the drawing, its history, and the point that a report names.
import extra/undo
import ../formats/fitting { Fit }
import ../formats/reported_point { TypedPoint }
import ./drawing { Drawing }

pub type Session {
  pub readonly drawing: Drawing,
  pub readonly point: TypedPoint = TypedPoint {},
  times_typed: Int = 0,
  history: undo.History<Step> = undo.History<Step>.new(max_steps: 200),
}

// A drawing that was left, and the coordinates that the point was in then.
data Step { drawing: Drawing, point_fit: Fit, times_typed: Int }

pub fn Session.new(take drawing: Drawing) -> Session { Session { drawing } }

pub fn Session.can_undo(self) -> Bool { @history.can_undo() }
pub fn Session.can_redo(self) -> Bool { @history.can_redo() }
pub fn Session.forget_history(edit self) { @history.clear() }

pub fn Session.type_point(edit self, text: Str) {
  claim @point.text == text and identical(@point.fit, @drawing.fit())

  @point = TypedPoint { text, fit: @drawing.fit() }
  @times_typed += 1
}

// Keeps an edit as one step of the history, unless it changes only the selection.
pub fn Session.keep(edit self, take changed: Drawing) {
  claim identical(@point, old @point)

  changed.forget_pasted_if_edited()
  if Drawing { ..changed, selected: @drawing.selected } != @drawing { @history.record(@step()) }
  @drawing = changed
}

// Replaces the drawing with other path data, an example or a link's. A point that was in the old
// data's coordinates is taken to be in the new data's, and an outdated one stays where it was.
pub fn Session.open(edit self, take drawing: Drawing) {
  is_outdated = @point.fit != @drawing.fit()
  @keep(drawing)
  if not is_outdated { @point.fit = @drawing.fit() }
}

pub fn Session.undo(edit self) {
  var step = @step()
  if @history.undo(edit step) { @go_to(step) }
}

pub fn Session.redo(edit self) {
  var step = @step()
  if @history.redo(edit step) { @go_to(step) }
}

fn Session.step(self) -> Step {
  Step { drawing: @drawing, point_fit: @point.fit, times_typed: @times_typed }
}

// A point that was typed since the step was left keeps its own coordinates.
fn Session.go_to(edit self, take step: Step) {
  if step.times_typed == @times_typed { @point.fit = step.point_fit }
  @drawing = step.drawing
}
