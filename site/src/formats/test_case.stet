// A drawing's test case: its flattened path, and a probe for each region with the right answers.
import ../geometry/curve { Steps }
import ../geometry/fill_rule { FillRule }
import ../geometry/grid { Edge, Position, Ticks, ticks_per_unit }
import ../geometry/path { Path, flatten }
import ../geometry/pixel { is_alike_all_over, is_clear_middle, is_in_pixel, is_pixel_probe }
import ../geometry/probe { Probe }
import ../geometry/proofs/tangles { has_the_number_there }
import ../geometry/tangle { Tangle }
import ../geometry/winding { is_on_path, winding_number }
import ./path_data { Fit }
import ./plot { edges_drawn_by }
import ./reported_point { Refusal, ReportedPoint, TypedPoint }

pub data Answer { probe: Probe, winding: Int, nonzero: Bool, even_odd: Bool }

pub type TestCase {
  paths: List<Path>,
  pub readonly path: Text,
  pub readonly source: Text,
  pub readonly steps: Steps,
  pub readonly answers: List<Answer>,
  pub readonly pixel_probes: Set<Position>,  // The probes whose paint is checked.
  pub readonly reported: Position? = none,   // The probe that's the reported point.
}
  claim edges_drawn_by(@path) == some(flatten(@paths, @steps))
  claim every answer in @answers { is_right(answer, flatten(@paths, @steps)) }

  // Paint is checked at just those probes that are the middle of a pixel that no edge touches.
  claim every position: Position {
    @pixel_probes.has(position)
      == (@answers.map(it => it.probe.position).has(position)
        and is_clear_middle(position, flatten(@paths, @steps)))
  }

  // A browser that fills rightly never fails, since the answer is right all over such a pixel.
  claim every answer in @answers {
    if @pixel_probes.has(answer.probe.position) {
      is_right_all_over(answer, flatten(@paths, @steps))
    }
  }

pub fn TestCase.of(paths: [Path], steps: Steps) -> TestCase {
  spec edges = flatten(paths, steps)
  claim result.paths == paths and result.steps == steps and result.reported is none

  // There's an answer for each region, in the order that the page lists them.
  claim result.answers.map(it => it.probe.position)
    == Tangle.of(edges).regions.map(it => it.probe.position)

  // So every winding number that the drawing has anywhere has an answer, if only a delicate one.
  claim every position: Position {
    is_on_path(edges, position) or is_asked(result.answers, edges, position)
  }

  tangle = Tangle.of(flatten(paths, steps))
  answers = answers_for(tangle)
  prove every position: Position {
    is_on_path(tangle.edges, position) or is_asked(answers, tangle.edges, position)
  } by {
    has_the_number_there(paths, steps, tangle, position)
  }

  prove every answer in answers {
    if is_clear_middle(answer.probe.position, tangle.edges) {
      is_right_all_over(answer, tangle.edges)
    }
  } by {
    if is_clear_middle(answer.probe.position, tangle.edges) {
      answers_for_its_pixel(paths, steps, answer)
    }
  }

  TestCase {
    paths,
    path: path_data.write_flattened(paths, steps),
    source: paths.map(path_data.write_path).join(" "),
    steps,
    answers,
    pixel_probes: pixel_probes_among(answers.map(it => it.probe.position), tangle.edges),
  }
}

// The case with the point that was typed, or else as it was, with the reason if there's any text.
pub fn TestCase.with_reported(self, typed: TypedPoint, fit: Fit) -> (TestCase, Refusal?) {
  claim if not typed.text.is_blank()
      and ReportedPoint.read(typed, fit) returns point
      and @with_probe_at(point.position) returns case {
    identical(result.0, case) and result.1 is none
  } else {
    identical(result.0, self) and (result.1 is none) == typed.text.is_blank()
  }

  if typed.text.is_blank() { return (self, none) }
  (@with_probe_at(ReportedPoint.read(typed, fit).position), none) catch why { (self, why) }
}

fn TestCase.with_probe_at(self, position: Position) -> TestCase {
  spec is_new = not @answers.map(it => it.probe.position).has(position)
  claim fails == (is_new and flatten(@paths, @steps).any(edge => edge.grazes(position)))
  claim if succeeds { result.path == @path and result.reported == position }

  // The other answers stay as they were, and the point comes last unless it's one of them.
  claim if succeeds {
    identical(result.answers[..@answers.size], @answers)
      and result.answers[@answers.size..].map(it => it.probe.position)
        == if is_new { [position] } else { [] }
  }

  var case = TestCase { ..self, reported: position }
  if @answers.any(it => it.probe.position == position) { return case }

  edges = flatten(@paths, @steps)
  if edges.any(edge => edge.grazes(position)) { fail Refusal.on_an_edge }
  answer = answer_for(Probe.at(position, edges), winding_number(edges, position))
  case.answers.push(answer)
  if is_pixel_probe(position, edges) {
    proof answers_for_its_pixel(@paths, @steps, answer)
    case.pixel_probes.add(position)
  }

  case
}

fn pixel_probes_among(probes: [Position], edges: [Edge]) -> Set<Position> {
  claim every position: Position {
    result.has(position) == (probes.has(position) and is_clear_middle(position, edges))
  }

  Set.of(probes.filter(it => is_pixel_probe(it, edges)))
}

pub fn answers_for(tangle: Tangle) -> List<Answer> {
  claim result.size == tangle.regions.size
  claim every i, answer in result { answer.probe.position == tangle.regions[i].probe.position }
  claim every answer in result { is_right(answer, tangle.edges) }

  tangle.regions.map(region => answer_for(region.probe, region.winding))
}

fn answer_for(probe: Probe, winding: Int) -> Answer {
  Answer {
    probe,
    winding,
    nonzero: FillRule.nonzero.fills(winding),
    even_odd: FillRule.even_odd.fills(winding),
  }
}

// A test never asks about a point on an edge, and never expects an answer that's wrong.
pub spec fn is_right(answer: Answer, edges: [Edge]) -> Bool {
  winding = winding_number(edges, answer.probe.position)
  not is_on_path(edges, answer.probe.position)
    and answer.winding == winding
    and answer.nonzero == (winding != 0)
    and answer.even_odd == (winding.floor_mod(2) == 1)
}

pub spec fn is_right_all_over(answer: Answer, edges: [Edge]) -> Bool {
  every position: Position {
    if is_in_pixel(position, answer.probe.position) {
      not is_on_path(edges, position) and winding_number(edges, position) == answer.winding
    }
  }
}

proof fn answers_for_its_pixel(paths: [Path], steps: Steps, answer: Answer) {
  spec (edges, middle) = (flatten(paths, steps), answer.probe.position)

  require is_right(answer, edges) and is_clear_middle(middle, edges)

  claim is_right_all_over(answer, edges)

  prove every position: Position {
    if is_in_pixel(position, middle) {
      not is_on_path(edges, position) and winding_number(edges, position) == answer.winding
    }
  } by {
    if is_in_pixel(position, middle) { is_alike_all_over(paths, steps, middle, position) }
  }
}

pub spec fn is_asked(answers: [Answer], edges: [Edge], position: Position) -> Bool {
  any answer in answers { answer.winding == winding_number(edges, position) }
}
