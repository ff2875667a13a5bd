// A test case for a drawing's original: its very text, and its own answers at the clear probes.
import ../geometry/fill_rule { FillRule }
import ../geometry/finding { Finding }
import ../geometry/grid { Position }
import ../geometry/pixel { is_clear_middle, is_middle }
import ../geometry/spot { Spot }
import ./comparison { Check, Comparison }
import ./path_data { Fit }
import ./reported_point { Refusal, ReportedPoint, TypedPoint }

pub data ClearAnswer {
  region: Size?,       // There's none for a probe that was added for the reported point.
  position: Position,  // On the grid.
  winding: Int,
  nonzero: Bool,
  even_odd: Bool,
  is_pixel: Bool,
}

fn ClearAnswer.new(region: Size?, position: Position, winding: Int) -> ClearAnswer {
  ClearAnswer {
    region,
    position,
    winding,
    nonzero: FillRule.nonzero.fills(winding),
    even_odd: FillRule.even_odd.fills(winding),
    is_pixel: is_middle(position),
  }
}

pub data OriginalCase {
  path: Text,
  fit: Fit,
  answers: List<ClearAnswer>,
  left_out: Int,
  reported: ReportedPoint? = none,
}

// Returns none if there's nothing to ask, since a test of no probes would always pass.
pub fn OriginalCase.of(comparison: Comparison) -> OriginalCase? {
  spec clear = comparison.checks.filter(check => check.finding is :clear(_))
  claim (result is none) == clear.is_empty()
  claim if result is some(case) {
    case.path == comparison.original.text
      and case.answers.map(it => it.position) == clear.map(it => it.position)
      and case.left_out == comparison.checks.count(check => check.finding is not :clear(_))
      and every answer in case.answers { is_as_found(answer, comparison.checks) }
  }

  var answers = List<ClearAnswer>()
  for region, check in comparison.checks {
    if check.finding is :clear(winding) {
      answers.push(ClearAnswer(region, check.position, winding))
    }
  }

  if answers.is_empty() { return none }
  left_out = comparison.checks.size - answers.size
  OriginalCase { path: comparison.original.text, fit: comparison.fit, answers, left_out }
}

// The case with the point that was typed, or else without it, with the reason if there's any text.
pub fn OriginalCase.with_reported(
  comparison: Comparison,
  typed: TypedPoint,
) -> (OriginalCase?, Refusal?) {
  claim if not typed.text.is_blank()
      and ReportedPoint.read(typed, comparison.fit) returns point
      and case_with(point, comparison) returns case {
    identical(result.0, some(case)) and result.1 is none
  } else {
    identical(result.0, OriginalCase.of(comparison)) and (result.1 is none) == typed.text.is_blank()
  }

  if typed.text.is_blank() { return (OriginalCase.of(comparison), none) }
  (case_with(ReportedPoint.read(typed, comparison.fit), comparison), none) catch why {
    (OriginalCase.of(comparison), why)
  }
}

fn case_with(point: ReportedPoint, comparison: Comparison) -> OriginalCase {
  spec others = OriginalCase.of(comparison)?.answers else []
  claim fails
    == (comparison.obstacle is not none or comparison.finding_at(point.position) is not :clear(_))
  claim if succeeds {
    result.path == comparison.original.text
      and identical(result.reported, some(point))
      and result.left_out == comparison.checks.count(check => check.finding is not :clear(_))
  }

  // The other answers stay as they were, and the point comes last unless it's one of them.
  claim if succeeds {
    result.answers[..others.size] == others
      and result.answers[others.size..].map(it => it.position)
        == (if others.map(it => it.position).has(point.position) { [] } else { [point.position] })
      and every answer in result.answers[others.size..] {
        follows(answer, comparison.finding_at(point.position))
      }
  }

  if comparison.obstacle is not none { fail Refusal.no_original }
  :clear(winding) = comparison.finding_at(point.position) else fail Refusal.not_clear

  // The point is something to ask even if no region's probe is clear.
  var case = OriginalCase.of(comparison) else OriginalCase {
    path: comparison.original.text,
    fit: comparison.fit,
    answers: [],
    left_out: comparison.checks.size,
  }

  case.reported = point
  if not case.answers.any(answer => answer.position == point.position) {
    case.answers.push(ClearAnswer(none, point.position, winding))
  }

  case
}

// An answer is never taken from the flattened path, or from a probe that isn't clear.
spec fn is_as_found(answer: ClearAnswer, checks: [Check]) -> Bool {
  answer.region is some(region)
    and region < checks.size
    and checks[region].position == answer.position
    and follows(answer, checks[region].finding)
}

spec fn follows(answer: ClearAnswer, finding: Finding) -> Bool {
  finding == :clear(answer.winding)
    and answer.nonzero == (answer.winding != 0)
    and answer.even_odd == (answer.winding.floor_mod(2) == 1)
    and answer.is_pixel == is_clear_middle(answer.position, [])
}

pub fn OriginalCase.is_reported(self, answer: ClearAnswer) -> Bool {
  @reported?.position == answer.position
}

// Where the answer's probe is in the original's own coordinates.
pub fn OriginalCase.spot_of(self, answer: ClearAnswer) -> Spot {
  if @reported is some(point) and @is_reported(answer) { return point.typed }
  on_grid = Spot.at(answer.position)
  Spot { x: (on_grid.x - @fit.dx) / @fit.scale, y: (on_grid.y - @fit.dy) / @fit.scale }
}
