import json { Json }
import ../geometry/helpers { position }
import ../geometry/path { Path, flatten }
import ../geometry/winding { is_on_path, winding_number }
import ./path_data

data ReadProbe is Json {
  x: F64,
  y: F64,
  winding: Int,
  nonzero: Bool,
  evenodd: Bool,
  delicate: Bool = false,
}

data ReadCase is Json { path: Text, source: Text, probes: List<ReadProbe> }

fn exported(text: Str, format: Format) -> Text {
  format.write(TestCase.of(path_data.read(text).paths, 4))
}

test "a square within a square is exported with a probe for each region" {
  expect exported("M100 100h91v91h-91z M100 100h41v91h-41z", :json) == """
    \{
      "path": "M100,100 L191,100 L191,191 L100,191 Z M100,100 L141,100 L141,191 L100,191 Z",
      "source": "M100,100 L191,100 L191,191 L100,191 Z M100,100 L141,100 L141,191 L100,191 Z",
      "edgesPerCurve": 4,
      "probes": [
        \{"x": 80.5, "y": 145.5, "winding": 0, "nonzero": false, "evenodd": false},
        \{"x": 120.5, "y": 145.5, "winding": 2, "nonzero": true, "evenodd": false},
        \{"x": 166.5, "y": 145.5, "winding": 1, "nonzero": true, "evenodd": true}
      ]
    }

    """
}

test "a probe in a sliver is marked as delicate" {
  case = json.decode<ReadCase>(exported("M0 0 L640 1 L639 1z", :json))
  expect case.probes.map(probe => probe.delicate) == [false, true]
}

test "both pages hold the same case as the JSON" {
  drawing = "M0 100 C0 0 100 0 100 100z"
  expect exported(drawing, each(Format.html, Format.wpt)).contains(exported(drawing, :json).trim())
}

type FewNodes = Path where 1 <= it.nodes.size <= 4
type FewSteps = Int where 1 <= it <= 6

// This goes by the file's text alone, as whoever uses it would.
test "a file's answers are right for the path in that file" (
  a: FewNodes,
  b: FewNodes,
  steps: FewSteps,
) {
  case = json.decode<ReadCase>(Format.json.write(TestCase.of([a, b], steps)))
  edges = flatten(path_data.read(case.path).paths, 1)
  expect path_data.read(case.source).paths == [a, b]
  for probe in case.probes {
    at = position(probe.x, probe.y)
    expect not is_on_path(edges, at) and probe.winding == winding_number(edges, at)
    expect probe.nonzero == (probe.winding != 0) and probe.evenodd == (probe.winding.abs() % 2 == 1)
  }
}
