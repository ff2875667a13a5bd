import ./export_helpers { Export, ReadProbe }
import ./helpers {
  arch, arch_and_square, compared, far_off, icon, no_area, nothing_clear, sliver, squares,
}

const export = Export.original

test "an icon's probes are in its own coordinates" {
  case = export.read_back(icon)
  expect case.path == icon and case.transform == [22.0, 0.0, 0.0, 22.0, 56.0, -24.0]
  expect case.probes.map(it => (it.x.round_to(4), it.y.round_to(4), it.winding))
    == [(1.1136, 12.0227, 0), (4.25, 12.0227, -1), (12.0227, 12.0227, 0)]
}

test "a probe has the original's number, where its region has another" {
  expect export.read_back(arch_and_square, steps: 1).probes[1]
    == ReadProbe { x: 250.5, y: 210.5, winding: 2, nonzero: true, evenodd: false, pixel: true }
}

test "a probe that isn't clear is left out" {
  (text, kept, left_out) = each(
    (sliver, 3, 1),
    (no_area, 1, 8),
    ("M100 100 H300 V103 H100 Z", 2, 0),
    ("M100 100 H300 V102 H100 Z", 1, 1),
    ("M100 100.4 H300 V100.5 H100 Z", 1, 1),
  )

  case = export.read_back(text)
  expect case.probes.size == kept and case.leftOut == left_out
}

// One edge for each curve leaves a thin region, which the curves themselves stay far from.
test "a clear probe has its paint checked just if it's the middle of a pixel" {
  case = export.read_back("M100 200 Q250 0 400 201 Q400 500 200 200 Q150 400 100 200 Z", steps: 1)
  expect case.probes.map(it => (it.winding, it.pixel)) == [(0, true), (1, none)]
  thin = export.read_back("M100 200 Q250 0 400 200 V202 Q250 400 100 202 Z", steps: 1).probes[1]
  expect thin.pixel == true and thin.y == 201.5
}

test "there's no case if the data is too far off, or no probe is clear" {
  expect OriginalCase.of(compared(each(far_off, nothing_clear))) is none
}

test "the reported point is written as the numbers that were typed" {
  (point, start) = each(
    ("12,4", `{"x": 12, "y": 4, "winding": -1,`),
    ("12.1, 4.3", `{"x": 12.1, "y": 4.3, "winding": -1,`),
    ("+012.10 -.3", `{"x": 12.1, "y": -0.3, "winding": 0,`),
    ("12.1234567890123 4.", `{"x": 12.1234567890123, "y": 4, "winding": -1,`),
  )

  expect export.file(icon, point: point).contains(start)
  expect export.read_back(icon, point: point).probes.map(it => it.reported)
    == [none, none, none, true]
}

test "the reported point has the original's number, where the flattened path has another" {
  expect export.read_back(arch_and_square, point: "250, 260", steps: 1).probes.last()
    == ReadProbe { x: 250.0, y: 260.0, winding: 1, nonzero: true, evenodd: true, reported: true }
}

test "the reported point has its paint checked just if it's the middle of a grid pixel" {
  (text, point, pixel) = each<(Str, Str, Bool?)>(
    (squares, "210.5 290.5", some(true)),
    (icon, "12.25 4.25", some(true)),
    (icon, "12.5 4.5", none),
  )

  expect export.read_back(text, point: point).probes[3].pixel == pixel
}

test "a probe whose digits are typed is marked, and nothing else changes" {
  text = each(arch, icon, sliver, "M100120 -99910 h400 v300", "M0.001 0.002 h0.0013 v0.0007")
  plain = export.read_back(text)
  for i, probe in plain.probes {
    var marked = copy plain
    marked.probes[i].reported = true
    expect export.read_back(text, point: "{probe.x}, {probe.y}") == marked
  }
}

test "a point that isn't used leaves the file as it was" {
  (text, point, why) = each<(Str, Str, Refusal?)>(
    (squares, "", none),
    (squares, "210", :not_two_numbers),
    (squares, "-101, 10", :off_the_grid),
    (squares, "200, 250", :not_clear),
    (squares, "201.25, 250", :not_clear),
    (icon, "12, 2.05", :not_clear),
  )

  expect export.reporting(text, point) == Outcome { case: some(export.file(text)), refusal: why }
}

test "a point is clear by its distance on the grid from the original, and not from the edges" {
  expect export.reporting(squares, "201.26, 250").refusal is none
    and export.reporting(icon, "12, 2.06").refusal is none
  expect export.reporting("M100 300 Q250 0 400 300 V400", "250 300", steps: 1).refusal is none
  expect export.reporting(arch, "250 150", steps: 1).refusal == :not_clear
}

test "a clear point makes a file where no other probe is clear, but not past an obstacle" {
  case = export.read_back(nothing_clear, point: "5 5")
  expect case.probes.map(it => it.reported) == [true] and case.leftOut == 1
  expect export.reporting(nothing_clear, "80 100") == Outcome { case: none, refusal: :not_clear }
  expect export.reporting(far_off, "1000300 10") == Outcome { case: none, refusal: :no_original }
  expect export.reporting("M100,,100 H300 V300", "5 5")
    == Outcome { case: none, refusal: :no_original }
}
