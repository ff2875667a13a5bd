// Chooses the point that answers for a face. Floats propose one, and exact tests decide.
import ./faces { Face }
import ./grid { Edge, Position, Ticks, max_ticks, ticks_per_unit }
import ./outline { Outline }
import ./spot { Spot }
import ./winding { is_on_path }

pub data Probe {
  position: Position,
  clearance: F64,  // Roughly how far it is from the nearest edge, in grid units.
}

// A probe at a place that someone else chose.
pub fn Probe.at(position: Position, edges: [Edge]) -> Probe {
  Probe { position, clearance: Outline.along(edges).clearance(Spot.at(position)) }
}

pub fn Probe.spot(self) -> Spot { Spot.at(@position) }

// A renderer that works in 32-bit floats may fairly misjudge a probe that's closer to an edge.
pub const delicate_distance = 0.01

pub fn Probe.is_delicate(self) -> Bool { @clearance < delicate_distance }

// The probe is the middle of a pixel if the face has room for that, and otherwise of a half, a
// quarter or a smaller part of one, so that it takes few digits to write exactly.
pub fn find_probe(face: Face, outline: Outline, edges: [Edge]) -> Probe {
  claim not is_on_path(edges, result.position)
  claim face.holds(result.position)

  ideal = if face.is_outside() { outline.spot_outside() } else { outline.roomiest_spot() }
  room = outline.clearance(ideal)
  var cell = ticks_per_unit
  while cell > 0 {
    position = Position { x: middle_of_cell(ideal.x, cell), y: middle_of_cell(ideal.y, cell) }
    clearance = outline.clearance(Spot.at(position))
    if clearance >= room / 2.0 and face.holds(position) and not is_on_path(edges, position) {
      return Probe { position, clearance }
    }

    cell /= 2
  }

  panic("even the thinnest face is several ticks across")
}

fn middle_of_cell(coordinate: F64, cell: Int) -> Ticks {
  start = (coordinate * F64(ticks_per_unit) / F64(cell)).floor() * F64(cell)
  (start + F64(cell / 2)).to_int_clamped(-max_ticks, max_ticks)
}
