// The ways to look at a tangle, and how each of them paints a region and strokes a border.
import ../geometry/fill_rule { FillRule, rules_disagree }
import ../geometry/tangle { Border, Tangle }

pub table Lens | label: Str {
  winding      | "Winding"
  nonzero      | "Nonzero"
  even_odd     | "Even-odd"
  difference   | "Disagreement"
}

// Each name is a class in the style sheet.
pub type Paint =
  | bare
  | plus_1
  | plus_2
  | plus_3
  | plus_4
  | minus_1
  | minus_2
  | minus_3
  | minus_4
  | filled
  | agreed
  | disputed

pub type Stroke = canceled | interior | edge | boundary | even_odd_only | nonzero_only

pub fn Lens.paint(self, winding: Int) -> Paint {
  match self {
    :winding => tint_of(winding)
    :nonzero => if FillRule.nonzero.fills(winding) { :filled } else { :bare }
    :even_odd => if FillRule.even_odd.fills(winding) { :filled } else { :bare }
    :difference => if rules_disagree(winding) {
      :disputed
    } else if winding == 0 {
      :bare
    } else {
      :agreed
    }
  }
}

pub table tint_of(winding: Int) -> Paint {
  0    => :bare
  1    => :plus_1
  2    => :plus_2
  3    => :plus_3
  -1   => :minus_1
  -2   => :minus_2
  -3   => :minus_3
  else => if winding > 0 { :plus_4 } else { :minus_4 }
}

pub fn Lens.stroke(self, border: Border) -> Stroke {
  // A rule's own view draws a boundary just where its paint starts or stops.
  claim if self is :nonzero | :even_odd {
    (result == :boundary) == (@paint(border.left) != @paint(border.right))
  }

  (for_nonzero, for_even_odd) = (border.is_boundary(:nonzero), border.is_boundary(:even_odd))
  match self {
    :winding => if border.left == border.right { :canceled } else { :edge }
    :nonzero => if for_nonzero { :boundary } else { :interior }
    :even_odd => if for_even_odd { :boundary } else { :interior }
    :difference => compared(for_nonzero, for_even_odd)
  }
}

table compared(for_nonzero: Bool, for_even_odd: Bool) -> Stroke {
  true  | true  => :boundary
  true  | false => :nonzero_only
  false | true  => :even_odd_only
  false | false => :interior
}

// A winding number with its sign, such as "+2" or "−1".
pub fn signed(winding: Int) -> Text {
  if winding > 0 { "+{winding}" } else if winding < 0 { "−{-winding}" } else { "0" }
}

pub fn Lens.summary(self, tangle: Tangle) -> Text {
  regions = tangle.enclosed()
  painted = regions.count(region => @paint(region.winding) is :filled | :disputed)
  share = "{painted.with_commas()} of {regions.size.with_commas()}"
  match self {
    :winding => regions.size.with_noun("region", "regions")
    :nonzero | :even_odd => "fills {share}"
    :difference => "in {share}"
  }
}
