import json { Json }
import ../geometry/curve { Steps }
import ./helpers { arch, arch_and_square, compared, far_off, icon, no_area, sliver }
import ./test_files { Format }

data ReadProbe is Json {
  x: F64,
  y: F64,
  winding: Int,
  nonzero: Bool,
  evenodd: Bool,
  pixel: Bool = false,
}

data ReadCase is Json { path: Text, transform: List<F64>, leftOut: Int, probes: List<ReadProbe> }

fn file_of(text: Str, format: Format, steps: Steps = 16) -> Text {
  format.write_original(OriginalCase.of(compared(text, steps: steps)) else panic("no case"))
}

fn read_back(text: Str, steps: Steps = 16) -> ReadCase {
  json.decode<ReadCase>(file_of(text, :json, steps: steps))
}

test "a curve is exported as it was given" {
  expect file_of(arch, :json) == """
    \{
      "path": "M100 300 Q250 0 400 300 Z",
      "transform": [1, 0, 0, 1, 0, 0],
      "leftOut": 0,
      "probes": [
        \{"x": 80.5, "y": 225.5, "winding": 0, "nonzero": false, "evenodd": false, "pixel": true},
        \{"x": 250.5, "y": 225.5, "winding": 1, "nonzero": true, "evenodd": true, "pixel": true}
      ]
    }

    """
}

test "both pages hold the same case as the JSON" {
  expect file_of(icon, each(Format.html, Format.wpt)).contains(file_of(icon, :json).trim())
}

test "an icon's probes are in its own coordinates" {
  case = read_back(icon)
  expect case.path == icon and case.transform == [22.0, 0.0, 0.0, 22.0, 56.0, -24.0]
  expect case.probes.map(it => (it.x.round_to(4), it.y.round_to(4), it.winding))
    == [(1.1136, 12.0227, 0), (4.25, 12.0227, -1), (12.0227, 12.0227, 0)]
}

test "a probe has the original's number, where its region has another" {
  expect read_back(arch_and_square, steps: 1).probes[1]
    == ReadProbe { x: 250.5, y: 210.5, winding: 2, nonzero: true, evenodd: false, pixel: true }
}

test "a probe that isn't clear is left out" {
  (text, kept, left_out) = each(
    (sliver, 3, 1),
    (no_area, 1, 8),
    ("M100 100 H300 V103 H100 Z", 2, 0),
    ("M100 100 H300 V102 H100 Z", 1, 1),
    ("M100 100.4 H300 V100.5 H100 Z", 1, 1),
  )

  case = read_back(text)
  expect case.probes.size == kept and case.leftOut == left_out
}

// One edge for each curve leaves a thin region, which the curves themselves stay far from.
test "a clear probe has its paint checked just if it's the middle of a pixel" {
  case = read_back("M100 200 Q250 0 400 201 Q400 500 200 200 Q150 400 100 200 Z", steps: 1)
  expect case.probes.map(it => (it.winding, it.pixel)) == [(0, true), (1, false)]
  thin = read_back("M100 200 Q250 0 400 200 V202 Q250 400 100 202 Z", steps: 1).probes[1]
  expect thin.pixel and thin.y == 201.5
}

test "there's no case if the data is too far off, or no probe is clear" {
  expect OriginalCase.of(compared(each(far_off, "M100 100 H300 Z M80 100 Z"))) is none
}
