// A test case for a drawing's original: its very text, and its own answers at the clear probes.
import ../geometry/fill_rule { FillRule }
import ../geometry/grid { Position }
import ../geometry/pixel { is_clear_middle, is_middle }
import ../geometry/spot { Spot }
import ./comparison { Check, Comparison }
import ./path_data { Fit }

pub data ClearAnswer {
  region: Size,
  position: Position,  // On the grid.
  winding: Int,
  nonzero: Bool,
  even_odd: Bool,
  is_pixel: Bool,
}

pub data OriginalCase { path: Text, fit: Fit, answers: List<ClearAnswer>, left_out: Int }

// Returns none if there's nothing to ask, since a test of no probes would always pass.
pub fn OriginalCase.of(comparison: Comparison) -> OriginalCase? {
  spec clear = comparison.checks.filter(check => check.finding is :clear(_))
  claim (result is none) == clear.is_empty()
  claim if result is some(case) {
    case.path == comparison.original.text
      and case.answers.map(it => it.position) == clear.map(it => it.position)
      and case.left_out == comparison.checks.count(check => check.finding is not :clear(_))
      and every answer in case.answers { is_as_found(answer, comparison.checks) }
  }

  var answers = List<ClearAnswer>()
  for region, check in comparison.checks {
    if check.finding is :clear(winding) {
      answers.push(ClearAnswer {
        region,
        position: check.position,
        winding,
        nonzero: FillRule.nonzero.fills(winding),
        even_odd: FillRule.even_odd.fills(winding),
        is_pixel: is_middle(check.position),
      })
    }
  }

  if answers.is_empty() { return none }
  left_out = comparison.checks.size - answers.size
  OriginalCase { path: comparison.original.text, fit: comparison.fit, answers, left_out }
}

// An answer is never taken from the flattened path, or from a probe that isn't clear.
spec fn is_as_found(answer: ClearAnswer, checks: [Check]) -> Bool {
  answer.region < checks.size
    and checks[answer.region].position == answer.position
    and checks[answer.region].finding == :clear(answer.winding)
    and answer.nonzero == (answer.winding != 0)
    and answer.even_odd == (answer.winding.floor_mod(2) == 1)
    and answer.is_pixel == is_clear_middle(answer.position, [])
}

// Where the answer's probe is in the original's own coordinates.
pub fn OriginalCase.spot_of(self, answer: ClearAnswer) -> Spot {
  on_grid = Spot.at(answer.position)
  Spot { x: (on_grid.x - @fit.dx) / @fit.scale, y: (on_grid.y - @fit.dy) / @fit.scale }
}
