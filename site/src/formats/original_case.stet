// The Original export: the original's very text, and its own answers at the probes that are clear.
import ../geometry/finding { Finding }
import ../geometry/grid { Position }
import ../geometry/pixel { is_clear_middle, is_middle }
import ../geometry/spot { Spot }
import ./answer_key { Answer, AnswerKey, Outcome, has_gained, has_right_fills }
import ./comparison { Check, Comparison }
import ./fitting { Fit }
import ./reported_point { Refusal, ReportedPoint, TypedPoint }

pub data OriginalCase {
  path: Text,
  fit: Fit,       // This takes the path's coordinates to the grid.
  left_out: Int,  // How many regions' probes aren't clear.
  key: AnswerKey,
}

// Returns none if there's nothing to ask, since a test of no probes would always pass.
pub fn OriginalCase.of(comparison: Comparison) -> OriginalCase? {
  spec clear = comparison.checks.filter(check => check.finding is :clear(_))
  claim (result is none) == clear.is_empty()
  claim if result is some(case) {
    case.path == comparison.original.text
      and case.key.answers.map(it => it.position) == clear.map(it => it.position)
      and case.left_out == comparison.checks.count(check => check.finding is not :clear(_))
      and every answer in case.key.answers { is_as_found(answer, comparison.checks) }
  }

  case = at_clear_probes(comparison)
  if case.key.answers.is_empty() { none } else { case }
}

fn at_clear_probes(comparison: Comparison) -> OriginalCase {
  var answers = List<Answer>()
  for region, check in comparison.checks {
    if check.finding is :clear(winding) { answers.push(answer_at(check.position, region, winding)) }
  }

  OriginalCase {
    path: comparison.original.text,
    fit: comparison.original.fit,
    left_out: comparison.checks.size - answers.size,
    key: AnswerKey { answers },
  }
}

// A clear probe is further from the original than its pixel's corners are from it.
fn answer_at(position: Position, region: Size?, winding: Int) -> Answer {
  Answer { region, position, winding, is_pixel: is_middle(position) }
}

pub fn OriginalCase.with_reported(
  comparison: Comparison,
  typed: TypedPoint,
) -> Outcome<OriginalCase?> {
  claim if not typed.text.is_blank()
      and ReportedPoint.read(typed, comparison.original.fit) returns point
      and with_point(comparison, point) returns case {
    identical(result.case, some(case)) and result.refusal is none
  } else {
    identical(result.case, OriginalCase.of(comparison))
      and (result.refusal is none) == typed.text.is_blank()
  }

  if typed.text.is_blank() { return Outcome { case: OriginalCase.of(comparison) } }
  case = with_point(comparison, ReportedPoint.read(typed, comparison.original.fit)) catch refusal {
    return Outcome { case: OriginalCase.of(comparison), refusal }
  }

  Outcome { case: some(case) }
}

// The point is something to ask even if no region's probe is clear.
fn with_point(comparison: Comparison, point: ReportedPoint) -> OriginalCase {
  spec others = OriginalCase.of(comparison)?.key.answers else []
  claim fails
    == (comparison.obstacle is not none or comparison.finding_at(point.position) is not :clear(_))
  claim if succeeds {
    result.path == comparison.original.text
      and result.left_out == comparison.checks.count(check => check.finding is not :clear(_))
  }

  claim if succeeds {
    has_gained(result.key, others, point) and every answer in result.key.answers[others.size..] {
      follows(answer, comparison.finding_at(point.position))
    }
  }

  if comparison.obstacle is not none { fail Refusal.no_original }
  :clear(winding) = comparison.finding_at(point.position) else fail Refusal.not_clear
  var case = at_clear_probes(comparison)
  case.key.add_reported(point, answer_at(point.position, none, winding))
  case
}

// An answer is never taken from the flattened path, or from a probe that isn't clear.
spec fn is_as_found(answer: Answer, checks: [Check]) -> Bool {
  answer.region is some(region)
    and region < checks.size
    and checks[region].position == answer.position
    and follows(answer, checks[region].finding)
}

spec fn follows(answer: Answer, finding: Finding) -> Bool {
  finding == :clear(answer.winding)
    and has_right_fills(answer)
    and answer.is_pixel == is_clear_middle(answer.position, [])
    and not answer.is_delicate
}

// Where the answer's probe is in the original's own coordinates.
pub fn OriginalCase.spot_of(self, answer: Answer) -> Spot {
  if @key.reported is some(point) and @key.is_reported(answer) { return point.typed }
  @fit.unplace(Spot.at(answer.position))
}
