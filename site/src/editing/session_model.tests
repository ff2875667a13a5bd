// What should become of the reported point in a session. This shares no code with the page.
import ../formats/helpers { icon, sliver, squares }
import ../geometry/spot { Spot }

// Path data, and how it's placed on the grid.
pub table Data | text: Str                     | scale: F64    | dx: F64 | dy: F64 {
  kept         | squares                       | 1.0           | 0.0     | 0.0
  moved        | "M-300 -100 H300 V100 H-300Z" | 1.0           | 320.0   | 240.0
  enlarged     | icon                          | 22.0          | 56.0    | -24.0
  shrunk       | sliver                        | 440.0 / 900.0 | 100.0   | 20.0
}

// The numbers that are typed, each time.
pub const typed = Spot { x: 12.1, y: 4.25 }

fn Data.place_of_typed(self) -> Spot {
  Spot { x: typed.x * @scale + @dx, y: typed.y * @scale + @dy }
}

pub type Act = type_point | apply(Data) | reverse | nudge | flatten | undo | redo

// Whether the point is used, and where it is, or else where the text that's offered would put it.
pub data Sighting { is_used: Bool, place: Spot }

pub data Prediction {
  is_used: Bool?,       // There's none if the model can't tell.
  place_if_used: Spot,  // Where the typed numbers are, in the drawing that's showing.
  earlier_place: Spot,  // Where it was before the act.
  may_go_along: Bool,   // It was in use, and other path data has been applied since it was typed.
}

// A drawing that Undo and Redo can reach. `was_used` is whether the point has to be used there, if
// that's known. A drawing that has been edited is on the grid, as `kept` is.
data Visit { shown: Data, was_used: Bool? = none }

pub type Model { visits: List<Visit>, at: Int = 0, place: Spot = typed, has_applied: Bool = false }

pub fn Model.new(first: Data) -> Model { Model { visits: [Visit { shown: first }] } }

// `is_step` is whether the act makes another drawing, which applying the same data again doesn't.
pub fn Model.predict(edit self, act: Act, is_step: Bool) -> Prediction {
  before = copy @visits[@at]
  was_used = before.was_used == true
  match act {
    :type_point => {
      for edit visit in @visits { visit.was_used = none }
      @visits[@at].was_used = true
      (@place, @has_applied) = (before.shown.place_of_typed(), false)
    }
    :apply(shown) => if is_step {
      @add(Visit { shown, was_used: if was_used { true } else { none } })
      @has_applied = true
    }
    :reverse | :nudge => if is_step {
      @add(Visit { shown: :kept, was_used: if was_used { before.shown == :kept } else { none } })
    }
    :flatten => @add(before)
    :undo => @at = max(@at - 1, 0)
    :redo => @at = min(@at + 1, @visits.size - 1)
  }

  Prediction {
    is_used: @visits[@at].was_used,
    place_if_used: @visits[@at].shown.place_of_typed(),
    earlier_place: @place,
    may_go_along: was_used and @has_applied,
  }
}

fn Model.add(edit self, visit: Visit) {
  @visits = @visits[..=@at] + [visit]
  @at += 1
}

// What was seen at a drawing has to be seen again when Undo or Redo comes back to it.
pub fn Model.remember(edit self, seen: Sighting) {
  (@visits[@at].was_used, @place) = (seen.is_used, seen.place)
}
