// What lasts until a reload: the drawing, its history, and the point that a report names.
import extra/undo
import ../formats/path_data { Fit }
import ./drawing { Drawing }

pub type Session {
  pub readonly drawing: Drawing,
  pub readonly point: Text = "",
  history: undo.History<Drawing> = undo.History<Drawing>.new(max_steps: 200),
}

pub fn Session.new(take drawing: Drawing) -> Session { Session { drawing } }

pub fn Session.can_undo(self) -> Bool { @history.can_undo() }
pub fn Session.can_redo(self) -> Bool { @history.can_redo() }
pub fn Session.forget_history(edit self) { @history.clear() }

// How the coordinates of the path data box are placed on the grid.
pub fn Session.fit(self) -> Fit { @drawing.original().placed().fit }

pub fn Session.type_point(edit self, text: Str) { @point = text }

// Keeps an edit as one step of the history, unless it changes only the selection.
pub fn Session.keep(edit self, take changed: Drawing) {
  changed.forget_pasted_if_edited()
  if Drawing { ..changed, selected: @drawing.selected } != @drawing { @history.record(@drawing) }
  @drawing = changed
}

// Replaces the drawing with other path data, an example or a link's.
pub fn Session.open(edit self, take drawing: Drawing) { @keep(drawing) }

pub fn Session.undo(edit self) { @history.undo(edit @drawing) }
pub fn Session.redo(edit self) { @history.redo(edit @drawing) }
