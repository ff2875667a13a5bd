// The region whose winding number is being explained.
import ../display/ray { Hit, hits_from }
import ../geometry/grid { Position }
import ../geometry/spot { Spot }
import ./sketch

// Regions come and go as the drawing changes, so this keeps a place, and shows whichever is there.
// It starts in a disputed region of the first example, so that the page opens with a ray to look
// at.
var place: Position? = Spot { x: 236.0, y: 335.0 }.nearest_position()

pub live index: Size? = if @place is some(position) {
  sketch.tangle.region_at(position)
} else {
  none
}

pub live hits: List<Hit> = if @index is some(at) {
  hits_from(sketch.tangle.edges, sketch.tangle.regions[at].probe.position)
} else {
  []
}

pub fn inspect(region: Size) { @place = sketch.tangle.regions.get(region)?.probe.position }

// A click outside the drawing clears the choice.
pub fn inspect_at(spot: Spot) {
  @place = spot.nearest_position()
  if @index == 0 { clear() }
}

pub fn clear() { @place = none }
