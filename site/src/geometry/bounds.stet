// An upright box, in floats.
import ./spot { Spot }

pub data Bounds { low: Spot, high: Spot }

// The smallest that holds them all.
pub fn Bounds.of(spots: [Spot]) -> Bounds {
  require not spots.is_empty()

  var low = spots[0], high = spots[0]
  for spot in spots {
    low = Spot { x: min(low.x, spot.x), y: min(low.y, spot.y) }
    high = Spot { x: max(high.x, spot.x), y: max(high.y, spot.y) }
  }

  Bounds { low, high }
}

pub fn Bounds.across(self) -> F64 { @high.x - @low.x }
pub fn Bounds.down(self) -> F64 { @high.y - @low.y }
pub fn Bounds.middle(self) -> Spot { @low.toward(@high, 0.5) }

// Each side of a box, with the step that goes out through it.
pub table BoxSide | dx: F64 | dy: F64 {
  left            | -1.0    | 0.0
  top             | 0.0     | -1.0
  right           | 1.0     | 0.0
  bottom          | 0.0     | 1.0
}

// How far the spot lies toward this side.
pub fn BoxSide.reach(self, spot: Spot) -> F64 { spot.x * @dx + spot.y * @dy }
