import json
import ../geometry/grid { Edge }
import ../geometry/helpers { Small, is_untouched_middle, polygon, position }
import ../geometry/path { Path }
import ../geometry/slow_model { Model }
import ../geometry/winding { is_on_path, winding_number }
import ./answer_key { Outcome }
import ./export_helpers { Export, ReadCase, ReadProbe }
import ./helpers as drawings { arch, arch_and_square, far_off, icon, squares }
import ./path_reader
import ./test_files { Format }

const export = Export.flattened

test "a probe in a sliver is marked as delicate" {
  case = export.read_back("M0 0 L640 1 L639 1z")
  expect case.probes.map(probe => probe.delicate) == [none, true]
}

fn marks(text: Str) -> List<(F64, F64, Bool?)> {
  export.read_back(text).probes.map(it => (it.x, it.y, it.pixel))
}

test "a probe is marked as a pixel probe on the grid or off it" {
  expect marks("M100 100 H300 V300 H100 Z") == [(80.5, 200.5, true), (200.5, 200.5, true)]
  expect marks("M0 0 H640 V480 H0 Z")[0] == (-19.5, 240.5, true)
  expect marks("M100 480 H300 Z") == [(80.5, 480.5, true)]
}

test "a probe has no mark if an edge runs along its pixel's side" {
  expect marks("M100 100 H300 V102 H100 Z")[1] == (200.5, 101.5, none)
  expect marks("M100 100 H300 V103 H100 Z")[1] == (200.5, 101.5, true)
}

// A path with no length borders no region, so it doesn't move the probe.
test "a probe has no mark if a lone point is at its pixel's corner" {
  expect marks("M100 100 H300 V300 H100 Z M201 201 h0")[1] == (200.5, 200.5, none)
  expect marks("M3 0 L0 0 L0 7 Z M1 1 h0")[1] == (1.5, 1.5, none)
}

type FewNodes = Path where 1 <= it.nodes.size <= 4
type FewSteps = Int where 1 <= it <= 6

// `path_reader.read` would drop a subpath such as "M1,1 Z", whose one edge has no length.
fn edges_in(flattened: Str) -> List<Edge> {
  flattened.split('Z').list().flat_map(subpath => polygon(subpath.words().list().map(corner_in)))
}

fn corner_in(word: Str) -> (Int, Int) {
  (x, y) = word[1..].cut(',')
  (x.to_int() else panic("x"), y?.to_int() else panic("y"))
}

// This goes by the file's text alone, as whoever uses it would.
test "a file's answers are right for the path in that file" (
  a: FewNodes,
  b: FewNodes,
  steps: FewSteps,
) {
  case = json.decode<ReadCase>(Format.json.write_flattened(FlattenedCase.of([a, b], steps)))
  edges = edges_in(case.path)
  expect path_reader.read(case.path) succeeds
  expect path_reader.read(case.source else panic("no source")).paths == [a, b]
  for probe in case.probes {
    at = position(probe.x, probe.y)
    expect not is_on_path(edges, at) and probe.winding == winding_number(edges, at)
    expect probe.nonzero == (probe.winding != 0) and probe.evenodd == (probe.winding.abs() % 2 == 1)
    expect probe.pixel
      == if is_untouched_middle(probe.x, probe.y, edges) { some(true) } else { none }
  }
}

test "the reported point has its paint checked just if it's the middle of an untouched pixel" {
  (point, pixel) = each(
    ("210.5 290.5", some(true)),
    ("-99.5 579.5", some(true)),
    ("210.5 290", none),
    ("200.5 290.5", none),
  )

  expect export.read_back(squares, point: point).probes[3].pixel == pixel
}

test "the reported point is written on the grid, with the flattened path's number" {
  (text, steps, point, x, y, winding) = each(
    (icon, 16, "12,4", 320.0, 64.0, -1),
    (icon, 16, "12.1, 4.3", 322.2, 70.6, -1),
    (arch_and_square, 1, "250, 260", 250.0, 260.0, 0),
    (squares, 16, "-100, 10", -100.0, 10.0, 0),
    (far_off, 16, "1000300 10", 420.0, 100.0, 1),
  )

  probe = export.read_back(text, point: point, steps: steps).probes.last() else panic("no probe")
  expect probe.reported == true and probe.winding == winding
  expect (probe.x - x).hypot(probe.y - y) < 1.0e-6
}

test "a probe that's already at the reported point is marked, and none is added" {
  expect export.read_back(arch, point: "250.5, 225.5").probes.map(it => it.reported) == [none, true]
  expect export.read_back(arch, point: "80.5, 225.5").probes.map(it => it.reported) == [true, none]
  expect export.read_back(arch, point: "250.5, 225.500001").probes.map(it => it.reported)
    == [none, none, true]
}

test "a point that isn't used leaves the file as it was" {
  (point, why) = each(
    ("  ", none),
    ("here", some(Refusal.not_two_numbers)),
    ("-101, 10", some(Refusal.off_the_grid)),
    ("200, 250", some(Refusal.on_an_edge)),
    ("400 400", some(Refusal.on_an_edge)),
  )

  expect export.reporting(squares, point)
    == Outcome { case: some(export.file(squares)), refusal: why }
}

test "a point is on an edge even if rounding moves it off, or the edge has no length" {
  tenths = each(1..10)
  expect export.reporting(
    "M0 0 L100 300 H0",
    "{F64(tenths) / 10.0} {F64(3 * tenths) / 10.0}",
  ).refusal == :on_an_edge
  expect export.reporting("M0 0 H200 V200 M150 50 h0", "150 50").refusal == :on_an_edge
}

test "a reported point that's within 0.01 of an edge is delicate" {
  (point, winding, delicate) = each(
    ("200.000000001 250", 2, some(true)),
    ("199.991 250", 1, some(true)),
    ("200.011 250", 2, none),
    ("200 150", 1, none),
  )

  probe = export.read_back(squares, point: point).probes[3]
  expect probe.winding == winding and probe.delicate == delicate
}

type Corners = List<(Small, Small)> where 2 <= it.size <= 6
type Halves = Int where -2 <= it <= 10

// On so small a grid, the point is often on an edge, level with a corner or at another probe.
test "a reported point's answers match the slow model of the path in its file" (
  corners: Corners,
  across: Halves,
  down: Halves,
) {
  text = "M{corners.map(((x, y)) => "{x} {y}").join(" ")}"
  (x, y) = (F64(across) / 2.0, F64(down) / 2.0)
  outcome = export.reporting(text, "{x}, {y}")
  case = json.decode<ReadCase>(outcome.case else panic("no file"))
  edges = edges_in(case.path)
  if is_on_path(edges, position(x, y)) {
    expect outcome.refusal == :on_an_edge and outcome.case == export.file(text)
    return
  }

  model = Model.of(edges)
  winding = model.regions().get(model.region_at(position(x, y)))?.winding else panic("no region")
  expect case.probes.filter(it => it.reported is not none or (it.x, it.y) == (x, y)) == [
    ReadProbe {
      x,
      y,
      winding,
      nonzero: winding != 0,
      evenodd: winding.abs() % 2 == 1,
      pixel: if is_untouched_middle(x, y, edges) { some(true) } else { none },
      reported: true,
    },
  ]
}
