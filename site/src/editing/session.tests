import ../formats/helpers { icon, sliver, squares }
import ../formats/pasted { Pasted }
import ../formats/reported_point { ReportedPoint }
import ../geometry/spot { Spot }
import ./reshaping { nudge }

// Path data, and how it's placed on the grid.
table Data | text: Str                     | scale: F64    | dx: F64 | dy: F64 {
  kept     | squares                       | 1.0           | 0.0     | 0.0
  moved    | "M-300 -100 H300 V100 H-300Z" | 1.0           | 320.0   | 240.0
  enlarged | icon                          | 22.0          | 56.0    | -24.0
  shrunk   | sliver                        | 440.0 / 900.0 | 100.0   | 20.0
}

fn Data.place(self, spot: Spot) -> Spot {
  Spot { x: spot.x * @scale + @dx, y: spot.y * @scale + @dy }
}

type Act = type_point | apply(Data) | reverse | nudge | flatten | undo | redo

// A drawing that Undo and Redo can reach. `was_used` is whether the point has to be used there, if
// that's known. A drawing that has been edited is on the grid, as `kept` is.
data Visit { shown: Data, was_used: Bool? = none }

// Whether the point is used, and where it is, or else where the text that's offered would put it.
fn look(session: Session) -> (Bool, Spot) {
  (
    true,
    Spot.at(ReportedPoint.read(session.field.point, session.drawing.fit()).position),
  ) catch why {
    offer = why.reason().cut_text("place is now ").1 else panic("no place is offered")
    var retyped = copy session
    retyped.type_point(offer.cut_text(", so").0)
    (false, Spot.at(ReportedPoint.read(retyped.field.point, retyped.drawing.fit()).position))
  }
}

test "the reported point stays where it was typed, through any edits, pastes, Undos and Redos" (
  first: Data,
  acts: List<Act>,
) {
  typed = Spot { x: 12.1, y: 4.25 }
  var session = Session(Drawing.of(Pasted.read(first.text), 1))
  var visits: List<Visit> = [Visit { shown: first }], at = 0, place = typed, has_applied = false
  for act in [Act.type_point] + acts {
    before = copy visits[at]
    var changed = copy session.drawing, next = copy before
    match act {
      :type_point => {
        session.type_point("{typed.x}, {typed.y}")
        for edit visit in visits { visit.was_used = none }
        (visits[at].was_used, place, has_applied) = (true, before.shown.place(typed), false)
      }
      :apply(shown) => {
        changed = Drawing.of(Pasted.read(shown.text), changed.steps)
        next = Visit { shown, was_used: if before.was_used == true { true } else { none } }
        has_applied = has_applied or changed != session.drawing
      }
      :reverse | :nudge => {
        if act == :reverse {
          changed.reverse_all()
        } else {
          nudge(edit changed.paths[0].nodes[0], 1, 0)
        }

        was_used = if before.was_used == true { some(before.shown == :kept) } else { none }
        next = Visit { shown: :kept, was_used }
      }
      :flatten => changed.steps = changed.steps % 32 + 1
      :undo => {
        session.undo()
        at = max(at - 1, 0)
      }
      :redo => {
        session.redo()
        at = min(at + 1, visits.size - 1)
      }
    }

    if act is not :type_point | :undo | :redo {
      if changed != session.drawing { (visits, at) = (visits[..=at] + [next], at + 1) }
      if act is :apply(_) { session.open(changed) } else { session.keep(changed) }
    }

    (is_used, seen) = look(session)
    if visits[at].was_used is some(was_used) { expect is_used == was_used }
    if is_used {
      expect seen.distance_to(visits[at].shown.place(typed)) < 1.0e-9
    }

    // Only other path data takes it elsewhere, and only while it's in use.
    if not (has_applied and before.was_used == true and is_used) {
      expect seen.distance_to(place) < 1.0e-9
    }

    (visits[at].was_used, place) = (is_used, seen)
  }
}
