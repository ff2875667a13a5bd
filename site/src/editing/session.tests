import ../formats/pasted { Pasted }
import ../formats/reported_point { ReportedPoint }
import ../geometry/spot { Spot }
import ./reshaping { nudge }
import ./session_model { Act, Data, Model, Sighting, typed }

fn session_with(first: Data) -> Session { Session(Drawing.of(Pasted.read(first.text), 1)) }

// Returns whether it made another drawing, as a step of the history.
fn perform(edit session: Session, act: Act) -> Bool {
  var changed = copy session.drawing
  match act {
    :type_point => session.type_point("{typed.x}, {typed.y}")
    :undo => session.undo()
    :redo => session.redo()
    :apply(shown) => changed = Drawing.of(Pasted.read(shown.text), changed.steps)
    :reverse => changed.reverse_all()
    :nudge => nudge(edit changed.paths[0].nodes[0], 1, 0)
    :flatten => changed.steps = changed.steps % 32 + 1
  }

  if act is :type_point | :undo | :redo { return false }
  is_step = changed != session.drawing
  if act is :apply(_) { session.open(changed) } else { session.keep(changed) }
  is_step
}

fn place_of_point(session: Session) -> Spot {
  Spot.at(ReportedPoint.read(session.field.point, session.drawing.fit()).position)
}

fn look(session: Session) -> Sighting {
  Sighting { is_used: true, place: place_of_point(session) } catch :outdated(same_place) {
    var retyped = copy session
    retyped.type_point(same_place)
    Sighting { is_used: false, place: place_of_point(retyped) }
  }
}

fn are_same(a: Spot, b: Spot) -> Bool { a.distance_to(b) < 1.0e-9 }

test "the reported point stays where it was typed, through any edits, pastes, Undos and Redos" (
  first: Data,
  acts: List<Act>,
) {
  var session = session_with(first), model = Model(first)
  for act in [Act.type_point] + acts {
    expected = model.predict(act, perform(edit session, act))
    seen = look(session)
    if expected.is_used is some(is_used) { expect seen.is_used == is_used }
    if seen.is_used { expect are_same(seen.place, expected.place_if_used) }

    // Only other path data takes it elsewhere, and only while it's in use.
    if not (expected.may_go_along and seen.is_used) {
      expect are_same(seen.place, expected.earlier_place)
    }

    model.remember(seen)
  }
}

test "undoing a paste takes the point along, unless it has been typed since, even the same" {
  is_retyped = each(false, true)
  var session = session_with(:kept)
  for act in [Act.type_point, Act.apply(:moved)] { _ = perform(edit session, act) }
  if is_retyped { _ = perform(edit session, :type_point) }
  session.undo()
  seen = look(session)
  expect seen.is_used == not is_retyped
  expect are_same(seen.place, if is_retyped { Spot { x: 332.1, y: 244.25 } } else { typed })
}
