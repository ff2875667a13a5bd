// How a drawing's original compares with its flattened path, at each region's probe.
import ../geometry/finding { Finding }
import ../geometry/grid { Position }
import ../geometry/spot { Spot }
import ../geometry/tangle { Region, Tangle }
import ../geometry/true_curve { TrueCurve }
import ./obstacle { Obstacle }
import ./original { Original }

// A region's probe and number, and what was found of the original there.
pub data Check { position: Position, flattened: Int, finding: Finding }

// The original's number, if that's known and isn't the region's.
pub fn Check.other_winding(self) -> Int? {
  winding = try @finding.winding()
  if winding == @flattened { none } else { winding }
}

pub data Comparison {
  original: Original,
  obstacle: Obstacle? = none,
  is_flattened_path: Bool = false,
  checks: List<Check> = [],  // One for each region, unless there's an obstacle.
}

pub fn Comparison.of(original: Original, tangle: Tangle) -> Comparison {
  claim identical(result.original, original)
  claim if result.obstacle is none {
    result.checks.map(it => (it.position, it.flattened))
      == tangle.regions.map(it => (it.probe.position, it.winding))
  } else {
    result.checks.is_empty()
  }

  figure = original.figure()
  if Obstacle.of(original, figure.commands) is some(obstacle) {
    return Comparison { original, obstacle }
  }

  curves = original.fit.place_curves(figure.curves)
  Comparison {
    original,
    is_flattened_path: curves.all(is_grid_edge),
    checks: tangle.regions.map(region => check_of(region, curves)),
  }
}

fn check_of(region: Region, curves: [TrueCurve]) -> Check {
  finding = Finding.at(region.probe.spot(), curves)
  Check { position: region.probe.position, flattened: region.winding, finding }
}

// What's found of the original anywhere on the grid or off it.
pub fn Comparison.finding_at(self, position: Position) -> Finding {
  require @obstacle is none

  Finding.at(Spot.at(position), @original.curves_on_grid())
}

// This allows for a float's last digits, but for less than any probe's distance from an edge.
fn is_grid_edge(curve: TrueCurve) -> Bool {
  curve is :line(line)
    and [line.from, line.to].all(end => end.distance_to(Spot.of(end.nearest_point())) < 1.0e-10)
}

// The numbers of the regions where the original has another winding number.
pub fn Comparison.marked(self) -> List<Size> {
  claim every number, check in @checks {
    result.has(number)
      == (check.finding is :near(winding) | :clear(winding) and winding != check.flattened)
  }

  var numbers = List<Size>()
  for number, check in @checks {
    if check.other_winding() is not none { numbers.push(number) }
  }

  numbers
}
