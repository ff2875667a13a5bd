import json { Json }
import ../geometry/curve { Steps }
import ./helpers {
  arch, arch_and_square, compared, far_off, icon, no_area, nothing_clear, sliver, squares,
}
import ./test_files { Format }

data ReadProbe is Json {
  x: F64,
  y: F64,
  winding: Int,
  nonzero: Bool,
  evenodd: Bool,
  pixel: Bool = false,
  reported: Bool = false,
}

data ReadCase is Json { path: Text, transform: List<F64>, leftOut: Int, probes: List<ReadProbe> }

fn file_of(text: Str, format: Format, steps: Steps = 16) -> Text {
  format.write_original(OriginalCase.of(compared(text, steps: steps)) else panic("no case"))
}

fn read_back(text: Str, steps: Steps = 16) -> ReadCase {
  json.decode<ReadCase>(file_of(text, :json, steps: steps))
}

test "a curve is exported as it was given" {
  expect file_of(arch, :json) == """
    \{
      "path": "M100 300 Q250 0 400 300 Z",
      "transform": [1, 0, 0, 1, 0, 0],
      "leftOut": 0,
      "probes": [
        \{"x": 80.5, "y": 225.5, "winding": 0, "nonzero": false, "evenodd": false, "pixel": true},
        \{"x": 250.5, "y": 225.5, "winding": 1, "nonzero": true, "evenodd": true, "pixel": true}
      ]
    }

    """
}

test "both pages hold the same case as the JSON" {
  expect file_of(icon, each(Format.html, Format.wpt)).contains(file_of(icon, :json).trim())
}

test "an icon's probes are in its own coordinates" {
  case = read_back(icon)
  expect case.path == icon and case.transform == [22.0, 0.0, 0.0, 22.0, 56.0, -24.0]
  expect case.probes.map(it => (it.x.round_to(4), it.y.round_to(4), it.winding))
    == [(1.1136, 12.0227, 0), (4.25, 12.0227, -1), (12.0227, 12.0227, 0)]
}

test "a probe has the original's number, where its region has another" {
  expect read_back(arch_and_square, steps: 1).probes[1]
    == ReadProbe { x: 250.5, y: 210.5, winding: 2, nonzero: true, evenodd: false, pixel: true }
}

test "a probe that isn't clear is left out" {
  (text, kept, left_out) = each(
    (sliver, 3, 1),
    (no_area, 1, 8),
    ("M100 100 H300 V103 H100 Z", 2, 0),
    ("M100 100 H300 V102 H100 Z", 1, 1),
    ("M100 100.4 H300 V100.5 H100 Z", 1, 1),
  )

  case = read_back(text)
  expect case.probes.size == kept and case.leftOut == left_out
}

// One edge for each curve leaves a thin region, which the curves themselves stay far from.
test "a clear probe has its paint checked just if it's the middle of a pixel" {
  case = read_back("M100 200 Q250 0 400 201 Q400 500 200 200 Q150 400 100 200 Z", steps: 1)
  expect case.probes.map(it => (it.winding, it.pixel)) == [(0, true), (1, false)]
  thin = read_back("M100 200 Q250 0 400 200 V202 Q250 400 100 202 Z", steps: 1).probes[1]
  expect thin.pixel and thin.y == 201.5
}

test "there's no case if the data is too far off, or no probe is clear" {
  expect OriginalCase.of(compared(each(far_off, nothing_clear))) is none
}

// The JSON with this text for the reported point, if there's a file, and why the point wasn't used.
fn reporting(text: Str, point: Str, steps: Steps = 16) -> (Text?, Refusal?) {
  typed = TypedPoint { text: point, fit: path_data.fit_of(text) }
  outcome = OriginalCase.with_reported(compared(text, steps: steps), typed)
  (outcome.case.map(it => Format.json.write_original(it)), outcome.refusal)
}

fn read_with(text: Str, point: Str, steps: Steps = 16) -> ReadCase {
  json.decode<ReadCase>(reporting(text, point, steps: steps).0 else panic("no file"))
}

test "the reported point is one more line, after the other probes" {
  line = `{"x": 210, "y": 290, "winding": 2, "nonzero": true, "evenodd": false, "reported": true}`
  expect reporting(squares, "210, 290").0
    == file_of(squares, :json).replace("}\n  ]", "},\n    {line}\n  ]")
}

test "the reported point is written as the numbers that were typed" {
  (point, start) = each(
    ("12,4", `{"x": 12, "y": 4, "winding": -1,`),
    ("12.1, 4.3", `{"x": 12.1, "y": 4.3, "winding": -1,`),
    ("+012.10 -.3", `{"x": 12.1, "y": -0.3, "winding": 0,`),
    ("12.1234567890123 4.", `{"x": 12.1234567890123, "y": 4, "winding": -1,`),
  )

  expect reporting(icon, point).0?.contains(start) == true
  expect read_with(icon, point).probes.map(it => it.reported) == [false, false, false, true]
}

test "the reported point has the original's number, where the flattened path has another" {
  expect read_with(arch_and_square, "250, 260", steps: 1).probes.last()
    == ReadProbe { x: 250.0, y: 260.0, winding: 1, nonzero: true, evenodd: true, reported: true }
}

test "the reported point has its paint checked just if it's the middle of a grid pixel" {
  (text, point, is_pixel) =
    each((squares, "210.5 290.5", true), (icon, "12.25 4.25", true), (icon, "12.5 4.5", false))

  expect read_with(text, point).probes[3].pixel == is_pixel
}

test "a probe whose digits are typed is marked, and nothing else changes" {
  text = each(arch, icon, sliver, "M100120 -99910 h400 v300", "M0.001 0.002 h0.0013 v0.0007")
  plain = read_back(text)
  for i, probe in plain.probes {
    var marked = copy plain
    marked.probes[i].reported = true
    expect read_with(text, "{probe.x}, {probe.y}") == marked
  }
}

test "a point that isn't used leaves the file as it was" {
  (text, point, why) = each<(Str, Str, Refusal?)>(
    (squares, "", none),
    (squares, "210", :not_two_numbers),
    (squares, "-101, 10", :off_the_grid),
    (squares, "200, 250", :not_clear),
    (squares, "201.25, 250", :not_clear),
    (icon, "12, 2.05", :not_clear),
  )

  expect reporting(text, point) == (some(file_of(text, :json)), why)
}

test "a point is clear by its distance on the grid from the original, and not from the edges" {
  expect reporting(squares, "201.26, 250").1 is none and reporting(icon, "12, 2.06").1 is none
  expect reporting("M100 300 Q250 0 400 300 V400", "250 300", steps: 1).1 is none
  expect reporting(arch, "250 150", steps: 1).1 == :not_clear
}

test "a clear point makes a file where no other probe is clear, but not past an obstacle" {
  case = read_with(nothing_clear, "5 5")
  expect case.probes.map(it => it.reported) == [true] and case.leftOut == 1
  expect reporting(nothing_clear, "80 100") == (none, :not_clear)
  expect reporting(far_off, "1000300 10") == (none, :no_original)
  expect reporting("M100,,100 H300 V300", "5 5") == (none, :no_original)
}
