import json { Json }
import ../geometry/grid { Edge }
import ../geometry/helpers { is_untouched_middle, polygon, position }
import ../geometry/path { Path }
import ../geometry/winding { is_on_path, winding_number }
import ./path_data

data ReadProbe is Json {
  x: F64,
  y: F64,
  winding: Int,
  nonzero: Bool,
  evenodd: Bool,
  pixel: Bool? = none,
  delicate: Bool = false,
}

data ReadCase is Json { path: Text, source: Text, probes: List<ReadProbe> }

fn exported(text: Str, format: Format) -> Text {
  format.write(TestCase.of(path_data.read(text).paths, 4))
}

test "a square within a square is exported with a probe for each region" {
  expect exported("M100 100h91v91h-91z M100 100h41v91h-41z", :json) == """
    \{
      "path": "M100,100 L191,100 L191,191 L100,191 Z M100,100 L141,100 L141,191 L100,191 Z",
      "source": "M100,100 L191,100 L191,191 L100,191 Z M100,100 L141,100 L141,191 L100,191 Z",
      "edgesPerCurve": 4,
      "probes": [
        \{"x": 80.5, "y": 145.5, "winding": 0, "nonzero": false, "evenodd": false, "pixel": true},
        \{"x": 120.5, "y": 145.5, "winding": 2, "nonzero": true, "evenodd": false, "pixel": true},
        \{"x": 166.5, "y": 145.5, "winding": 1, "nonzero": true, "evenodd": true, "pixel": true}
      ]
    }

    """
}

test "a probe in a sliver is marked as delicate" {
  case = json.decode<ReadCase>(exported("M0 0 L640 1 L639 1z", :json))
  expect case.probes.map(probe => probe.delicate) == [false, true]
}

fn marks(text: Str) -> List<(F64, F64, Bool?)> {
  json.decode<ReadCase>(exported(text, :json)).probes.map(it => (it.x, it.y, it.pixel))
}

test "a probe is marked as a pixel probe on the grid or off it" {
  expect marks("M100 100 H300 V300 H100 Z") == [(80.5, 200.5, true), (200.5, 200.5, true)]
  expect marks("M0 0 H640 V480 H0 Z")[0] == (-19.5, 240.5, true)
  expect marks("M100 480 H300 Z") == [(80.5, 480.5, true)]
}

test "a probe has no mark if an edge runs along its pixel's side" {
  expect marks("M100 100 H300 V102 H100 Z")[1] == (200.5, 101.5, none)
  expect marks("M100 100 H300 V103 H100 Z")[1] == (200.5, 101.5, true)
}

// A path with no length borders no region, so it doesn't move the probe.
test "a probe has no mark if a lone point is at its pixel's corner" {
  expect marks("M100 100 H300 V300 H100 Z M201 201 h0")[1] == (200.5, 200.5, none)
  expect marks("M3 0 L0 0 L0 7 Z M1 1 h0")[1] == (1.5, 1.5, none)
}

test "both pages hold the same case as the JSON" {
  drawing = "M0 100 C0 0 100 0 100 100z"
  expect exported(drawing, each(Format.html, Format.wpt)).contains(exported(drawing, :json).trim())
}

type FewNodes = Path where 1 <= it.nodes.size <= 4
type FewSteps = Int where 1 <= it <= 6

// `path_data.read` would drop a subpath such as "M1,1 Z", whose one edge has no length.
fn edges_in(flattened: Str) -> List<Edge> {
  flattened.split('Z').list().flat_map(subpath => polygon(subpath.words().list().map(corner_in)))
}

fn corner_in(word: Str) -> (Int, Int) {
  (x, y) = word[1..].cut(',')
  (x.to_int() else panic("x"), y?.to_int() else panic("y"))
}

// This goes by the file's text alone, as whoever uses it would.
test "a file's answers are right for the path in that file" (
  a: FewNodes,
  b: FewNodes,
  steps: FewSteps,
) {
  case = json.decode<ReadCase>(Format.json.write(TestCase.of([a, b], steps)))
  edges = edges_in(case.path)
  expect path_data.read(case.path) succeeds
  expect path_data.read(case.source).paths == [a, b]
  for probe in case.probes {
    at = position(probe.x, probe.y)
    expect not is_on_path(edges, at) and probe.winding == winding_number(edges, at)
    expect probe.nonzero == (probe.winding != 0) and probe.evenodd == (probe.winding.abs() % 2 == 1)
    expect probe.pixel
      == if is_untouched_middle(probe.x, probe.y, edges) { some(true) } else { none }
  }
}
