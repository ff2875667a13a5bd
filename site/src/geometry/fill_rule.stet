// The two ways to decide from a winding number whether to paint.

pub table FillRule | label: Str {
  nonzero          | "Nonzero"
  even_odd         | "Even-odd"
}

pub fn FillRule.fills(self, winding: Int) -> Bool {
  claim if self == :nonzero {
    result == (winding != 0)
  } else {
    result == (winding.floor_mod(2) == 1)
  }

  match self {
    :nonzero => winding != 0
    :even_odd => winding % 2 != 0
  }
}

pub fn rules_disagree(winding: Int) -> Bool {
  claim result == (winding != 0 and winding.floor_mod(2) == 0)

  // Even-odd never paints what nonzero leaves empty.
  claim if result { FillRule.nonzero.fills(winding) }

  FillRule.nonzero.fills(winding) != FillRule.even_odd.fills(winding)
}

// So reversing every path changes nothing that's painted.
pub proof fn sign_is_ignored(rule: FillRule, winding: i32) {
  claim rule.fills(-Int(winding)) == rule.fills(winding)
}

expect [-3, -2, -1, 0, 1, 2, 4].filter(n => FillRule.even_odd.fills(n)) == [-3, -1, 1]
expect [-3, -2, -1, 0, 1, 2, 4].filter(n => rules_disagree(n)) == [-2, 2, 4]
