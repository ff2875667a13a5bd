// What lasts until a reload: the drawing, its history, and the point that a report names.
import extra/undo
import ./drawing { Drawing }
import ./point_field { PointField }

pub type Session {
  pub readonly drawing: Drawing,
  pub readonly field: PointField = PointField(),
  history: undo.History<Step> = undo.History<Step>.new(max_steps: 200),
}

// What Undo or Redo can come back to.
data Step { drawing: Drawing, field: PointField }

pub fn Session.new(take drawing: Drawing) -> Session { Session { drawing } }

pub fn Session.can_undo(self) -> Bool { @history.can_undo() }
pub fn Session.can_redo(self) -> Bool { @history.can_redo() }
pub fn Session.forget_history(edit self) { @history.clear() }

pub fn Session.type_point(edit self, text: Str) {
  claim @field.point.text == text and identical(@field.point.fit, @drawing.fit())

  @field.enter(text, @drawing.fit())
}

// Keeps an edit, which leaves the point as it is.
pub fn Session.keep(edit self, take changed: Drawing) {
  claim identical(@field, old @field)

  @advance(Step { drawing: changed, field: @field })
}

// Replaces the drawing with other path data, an example or a link's.
pub fn Session.open(edit self, take drawing: Drawing) {
  field = @field.carried(@drawing.fit(), drawing.fit())
  @advance(Step { drawing, field })
}

// The step that's left goes into the history, unless only the selection changes.
fn Session.advance(edit self, take next: Step) {
  next.drawing.forget_pasted_if_edited()
  if Drawing { ..next.drawing, selected: @drawing.selected } != @drawing {
    @history.record(@step())
  }

  (@drawing, @field) = (next.drawing, next.field)
}

pub fn Session.undo(edit self) {
  var step = @step()
  if @history.undo(edit step) { @return_to(step) }
}

pub fn Session.redo(edit self) {
  var step = @step()
  if @history.redo(edit step) { @return_to(step) }
}

fn Session.step(self) -> Step { Step { drawing: @drawing, field: @field } }

fn Session.return_to(edit self, take step: Step) {
  @field.restore(step.field)
  @drawing = step.drawing
}
