// A face's border in floats. It's good for measuring, and for guessing where the face has room, but
// what's inside the face is only ever decided by exact tests.
import math
import ./faces { Face }
import ./grid { Edge }
import ./rings { Ring }
import ./spot { Segment, Spot }

pub type Outline { segments: List<Segment> }

// No spot is said to be further than this from an outline, even from an empty one.
const far = 1000.0
const scan_heights = [0.5013, 0.3571, 0.6443, 0.2137, 0.7873, 0.0719, 0.9277]

// Sweeping for less room than this would take too many steps in a long sliver.
const least_swept = 0.5

const compass = [
  (1.0, 0.0), (0.7, 0.7), (0.0, 1.0), (-0.7, 0.7), (-1.0, 0.0), (-0.7, -0.7), (0.0, -1.0),
  (0.7, -0.7),
]

pub fn Outline.of(face: Face) -> Outline { Outline { segments: face.rings.flat_map(segments_of) } }

pub fn Outline.along(edges: [Edge]) -> Outline {
  Outline {
    segments: edges.map(edge => Segment { from: Spot.of(edge.from), to: Spot.of(edge.to) }),
  }
}

fn segments_of(ring: Ring) -> List<Segment> {
  ring.sides.map(side => Segment {
    from: Spot { x: side.from.rough_x(), y: side.from.rough_y() },
    to: Spot { x: side.to.rough_x(), y: side.to.rough_y() },
  })
}

// Measuring from one of its own corners keeps a sliver's area from being lost in rounding.
pub fn Outline.area(self) -> F64 {
  origin = @segments.first()?.from else return 0.0
  math.sum_of(@segments, it => {
    (it.from.x - origin.x) * (it.to.y - origin.y) - (it.from.y - origin.y) * (it.to.x - origin.x)
  }) / 2.0
}

// The distance from a spot to the nearest part of the outline.
pub fn Outline.clearance(self, spot: Spot) -> F64 {
  var least = far * far
  for segment in @segments { least = min(least, segment.squared_distance(spot)) }
  least.sqrt()
}

// A spot a little to the left of everything, and halfway down it.
pub fn Outline.spot_outside(self) -> Spot {
  (top, bottom) = @heights()
  var left = F64(grid.width)
  for segment in @segments { left = min(left, segment.from.x) }
  Spot { x: left - 20.0, y: (top + bottom) / 2.0 }
}

// A spot with about half the room of any other, or more. In a face that's nowhere as much as a
// unit and a half across, it's only the best of a few.
pub fn Outline.roomiest_spot(self) -> Spot { @much_roomier_than(@improved(@best_middle())) }

fn Outline.best_middle(self) -> Spot {
  (top, bottom) = @heights()
  var best = Spot { x: 0.0, y: 0.0 }, room = 0.0
  for height in scan_heights {
    y = top + (bottom - top) * height
    for (left, right) in @stretches_at(y) {
      // A near tie goes to the earlier spot, which is closer to the middle.
      spot = Spot { x: (left + right) / 2.0, y }
      clearance = @clearance(spot)
      if clearance > room * 1.05 { (best, room) = (spot, clearance) }
    }
  }

  best
}

// A step that's shorter than the clearance can't leave the face.
fn Outline.improved(self, start: Spot) -> Spot {
  var best = start, room = @clearance(start)
  for reach in [0.9, 0.5, 0.25, 0.1] {
    for (dx, dy) in compass {
      spot = Spot { x: best.x + dx * reach * room, y: best.y + dy * reach * room }
      clearance = @clearance(spot)
      if clearance > room * 1.01 { (best, room) = (spot, clearance) }
    }
  }

  best
}

// A few middles may all fall in a face's spikes. So this sweeps the whole face for a spot with half
// as much room again, in steps too short to pass over one with twice as much. It returns `start` if
// there's none.
fn Outline.much_roomier_than(self, start: Spot) -> Spot {
  var best = start, wanted = max(1.5 * @clearance(start), least_swept)
  if @area() < math.pi * wanted * wanted { return start }

  (top, bottom) = @heights()
  var y = top + wanted
  while y <= bottom - wanted {
    // Most spots are ruled out by the few segments that come near their level.
    nearby = @between(y - wanted, y + wanted)
    for (left, right) in nearby.stretches_at(y) {
      var x = left + wanted
      while x <= right - wanted {
        spot = Spot { x, y }
        if nearby.clearance(spot) >= wanted and @clearance(spot) >= wanted {
          best = @improved(spot)
          wanted = 1.5 * @clearance(best)
        }

        x += wanted / 2.0
      }
    }

    y += wanted / 2.0
  }

  best
}

fn Outline.between(self, top: F64, bottom: F64) -> Outline {
  Outline {
    segments: @segments.filter(
      it => max(it.from.y, it.to.y) >= top and min(it.from.y, it.to.y) <= bottom
    ),
  }
}

fn Outline.heights(self) -> (F64, F64) {
  var top = F64(grid.height), bottom = 0.0
  for segment in @segments {
    (top, bottom) = (min(top, segment.from.y), max(bottom, segment.from.y))
  }

  (top, bottom)
}

// The two ends of each stretch of a level line that's inside the outline.
fn Outline.stretches_at(self, y: F64) -> List<(F64, F64)> {
  var crossings = List<F64>()
  for it in @segments {
    if (it.from.y <= y) == (it.to.y <= y) { continue }
    crossings.push(it.from.x + (it.to.x - it.from.x) * (y - it.from.y) / (it.to.y - it.from.y))
  }

  crossings.sort_with((a, b) => a < b)
  List.filled_by(crossings.size / 2, i => (crossings[2 * i], crossings[2 * i + 1]))
}
