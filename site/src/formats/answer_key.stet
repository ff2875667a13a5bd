// What the two exports share: a list of probes with their answers, of which one may be the reported
// point. They differ in the path that's asked about, and so in which probes are fair and how each
// answer is found. That's in flattened_case.stet and original_case.stet.
import ../geometry/fill_rule { FillRule }
import ../geometry/grid { Position }
import ./reported_point { Refusal, ReportedPoint }

pub data Answer {
  region: Size?,       // There's none for a probe that was added for the reported point.
  position: Position,  // On the grid.
  winding: Int,
  is_pixel: Bool = false,     // Its pixel's paint is checked.
  is_delicate: Bool = false,  // It's too near an edge to put to a browser.
}

pub fn Answer.is_filled(self, rule: FillRule) -> Bool { rule.fills(@winding) }

pub spec fn has_right_fills(answer: Answer) -> Bool {
  answer.is_filled(:nonzero) == (answer.winding != 0)
    and answer.is_filled(:even_odd) == (answer.winding.floor_mod(2) == 1)
}

pub data AnswerKey { answers: List<Answer> = [], reported: ReportedPoint? = none }

pub fn AnswerKey.has_probe_at(self, position: Position) -> Bool {
  @answers.any(answer => answer.position == position)
}

pub fn AnswerKey.pixel_count(self) -> Int { @answers.count(answer => answer.is_pixel) }

pub fn AnswerKey.is_reported(self, answer: Answer) -> Bool {
  @reported?.position == answer.position
}

pub fn AnswerKey.reported_answer(self) -> Answer? {
  @answers.first_where(answer => @is_reported(answer))
}

// `answer` is the one at that point, and isn't needed if a probe is there already.
pub fn AnswerKey.add_reported(edit self, point: ReportedPoint, answer: Answer) {
  @reported = point
  if not @has_probe_at(point.position) { @answers.push(answer) }
}

// The other answers are as they were, and the point comes last unless it's one of them.
pub spec fn has_gained(key: AnswerKey, others: [Answer], point: ReportedPoint) -> Bool {
  is_new = not others.map(it => it.position).has(point.position)
  identical(key.reported, some(point))
    and key.answers.size >= others.size
    and key.answers[..others.size] == others
    and key.answers[others.size..].map(it => it.position)
      == if is_new { [point.position] } else { [] }
}

// A case with the point that was typed. If that's refused, or the field is empty, it's the case
// without it.
pub data Outcome<Case> { case: Case, refusal: Refusal? = none }
