// The Flattened export: a drawing's flattened path, and a probe in each region with exact answers.
import ../geometry/curve { Steps }
import ../geometry/grid { Edge, Position }
import ../geometry/path { Path, flatten }
import ../geometry/pixel { is_alike_all_over, is_clear_middle, is_in_pixel, is_pixel_probe }
import ../geometry/probe { Probe }
import ../geometry/proofs/tangles { has_the_number_there }
import ../geometry/tangle { Tangle }
import ../geometry/winding { is_on_path, winding_number }
import ./answer_key { Answer, AnswerKey, Outcome, has_gained, has_right_fills }
import ./fitting { Fit }
import ./path_writer
import ./plot { edges_drawn_by }
import ./reported_point { Refusal, ReportedPoint, TypedPoint }

pub type FlattenedCase {
  paths: List<Path>,
  pub readonly path: Text,
  pub readonly source: Text,
  pub readonly steps: Steps,
  pub readonly key: AnswerKey,
}
  claim edges_drawn_by(@path) == some(flatten(@paths, @steps))
  claim every answer in @key.answers { is_right(answer, flatten(@paths, @steps)) }

  // Paint is checked at just those probes that are the middle of a pixel that no edge touches.
  claim every answer in @key.answers {
    answer.is_pixel == is_clear_middle(answer.position, flatten(@paths, @steps))
  }

  // A browser that fills rightly never fails, since the answer is right all over such a pixel.
  claim every answer in @key.answers {
    if answer.is_pixel { is_right_all_over(answer, flatten(@paths, @steps)) }
  }

pub fn FlattenedCase.of(paths: [Path], steps: Steps) -> FlattenedCase {
  spec edges = flatten(paths, steps)
  claim result.paths == paths and result.steps == steps and result.key.reported is none

  // There's an answer for each region, in the order that the page lists them.
  claim result.key.answers.map(it => it.position)
    == Tangle.of(edges).regions.map(it => it.probe.position)

  // So every winding number that the drawing has anywhere has an answer, if only a delicate one.
  claim every position: Position {
    is_on_path(edges, position) or is_asked(result.key.answers, edges, position)
  }

  tangle = Tangle.of(flatten(paths, steps))
  answers = answers_for(tangle).map(answer => with_pixel_mark(answer, tangle.edges))
  prove every position: Position {
    is_on_path(tangle.edges, position) or is_asked(answers, tangle.edges, position)
  } by {
    has_the_number_there(paths, steps, tangle, position)
  }

  prove every answer in answers {
    if answer.is_pixel { is_right_all_over(answer, tangle.edges) }
  } by {
    if answer.is_pixel { answers_for_its_pixel(paths, steps, answer) }
  }

  FlattenedCase {
    paths,
    path: path_writer.write_flattened(paths, steps),
    source: paths.map(path_writer.write_path).join(" "),
    steps,
    key: AnswerKey { answers },
  }
}

pub fn FlattenedCase.with_reported(self, typed: TypedPoint, fit: Fit) -> Outcome<FlattenedCase> {
  claim if not typed.text.is_blank()
      and ReportedPoint.read(typed, fit) returns point
      and @with_point(point) returns case {
    identical(result.case, case) and result.refusal is none
  } else {
    identical(result.case, self) and (result.refusal is none) == typed.text.is_blank()
  }

  if typed.text.is_blank() { return Outcome { case: self } }
  case = @with_point(ReportedPoint.read(typed, fit)) catch refusal {
    return Outcome { case: self, refusal }
  }

  Outcome { case }
}

fn FlattenedCase.with_point(self, point: ReportedPoint) -> FlattenedCase {
  spec is_new = not @key.answers.map(it => it.position).has(point.position)
  claim fails == (is_new and flatten(@paths, @steps).any(edge => edge.grazes(point.position)))
  claim if succeeds {
    result.path == @path and has_gained(result.key, @key.answers, point)
  }

  (position, edges) = (point.position, flatten(@paths, @steps))
  if not @key.has_probe_at(position) and edges.any(edge => edge.grazes(position)) {
    fail Refusal.on_an_edge
  }

  unmarked = answer_at(Probe.at(position, edges), none, winding_number(edges, position))
  answer = with_pixel_mark(unmarked, edges)
  proof if answer.is_pixel { answers_for_its_pixel(@paths, @steps, answer) }
  var key = @key
  key.add_reported(point, answer)
  FlattenedCase { ..self, key }
}

// These have no pixel marks, which take time to find and which the browser check doesn't need.
pub fn answers_for(tangle: Tangle) -> List<Answer> {
  claim result.size == tangle.regions.size
  claim every i, answer in result { answer.position == tangle.regions[i].probe.position }
  claim every answer in result { is_right(answer, tangle.edges) }

  regions = tangle.regions
  List.filled_by(regions.size, i => answer_at(regions[i].probe, i, regions[i].winding))
}

fn answer_at(probe: Probe, region: Size?, winding: Int) -> Answer {
  Answer { region, position: probe.position, winding, is_delicate: probe.is_delicate() }
}

fn with_pixel_mark(answer: Answer, edges: [Edge]) -> Answer {
  Answer { ..answer, is_pixel: is_pixel_probe(answer.position, edges) }
}

// A test never asks about a point on an edge, and never expects an answer that's wrong.
pub spec fn is_right(answer: Answer, edges: [Edge]) -> Bool {
  not is_on_path(edges, answer.position)
    and answer.winding == winding_number(edges, answer.position)
    and has_right_fills(answer)
}

pub spec fn is_right_all_over(answer: Answer, edges: [Edge]) -> Bool {
  every position: Position {
    if is_in_pixel(position, answer.position) {
      not is_on_path(edges, position) and winding_number(edges, position) == answer.winding
    }
  }
}

proof fn answers_for_its_pixel(paths: [Path], steps: Steps, answer: Answer) {
  spec (edges, middle) = (flatten(paths, steps), answer.position)

  require is_right(answer, edges) and is_clear_middle(middle, edges)

  claim is_right_all_over(answer, edges)

  prove every position: Position {
    if is_in_pixel(position, middle) {
      not is_on_path(edges, position) and winding_number(edges, position) == answer.winding
    }
  } by {
    if is_in_pixel(position, middle) { is_alike_all_over(paths, steps, middle, position) }
  }
}

pub spec fn is_asked(answers: [Answer], edges: [Edge], position: Position) -> Bool {
  any answer in answers { answer.winding == winding_number(edges, position) }
}
