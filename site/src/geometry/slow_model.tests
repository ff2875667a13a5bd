// A second way to find the regions, which shares no step with the real one. It slices the drawing
// into upright strips, and joins the cells of neighboring strips wherever no edge parts them. It
// uses floats with a tolerance, so it's only right for drawings of a few dozen units.
import ./grid { Edge }

const tolerance = 0.0000001

data Line { x0: F64, y0: F64, x1: F64, y1: F64, weight: Int }

fn Line.y_at(self, x: F64) -> F64 { @y0 + (@y1 - @y0) * (x - @x0) / (@x1 - @x0) }

// The part of a strip between two lines. `left` and `right` are the tops and bottoms of its sides.
data Cell { strip: Int, left: (F64, F64), right: (F64, F64), winding: Int, area: F64 }

pub data ModelRegion { winding: Int, area: F64 }

// The enclosed regions, in no particular order.
pub fn model_regions(edges: [Edge]) -> List<ModelRegion> {
  xs = strip_sides(edges)
  var cells = List<Cell>()
  for strip in 1..xs.size {
    cells.append(cells_of(edges, strip, xs[strip - 1], xs[strip]))
  }

  var groups = List.filled_by(cells.size, i => Int(i))
  for i, a in cells {
    for j, b in cells {
      if b.strip == a.strip + 1 and is_open(edges, xs[a.strip], a.right, b.left) {
        (kept, merged) = (groups[i], groups[j])
        for edit group in groups {
          if group == merged { group = kept }
        }
      }
    }
  }

  var regions = Map<Int, ModelRegion>()
  for i, cell in cells {
    if groups[i] == groups[0] { continue }
    regions.get_or_insert(groups[i], ModelRegion {
      winding: cell.winding,
      area: 0.0,
    }).area += cell.area
  }

  regions.values()
}

fn slanted_lines(edges: [Edge]) -> List<Line> {
  edges.filter(edge => edge.from.x != edge.to.x).map(edge => Line {
    x0: F64(edge.from.x),
    y0: F64(edge.from.y),
    x1: F64(edge.to.x),
    y1: F64(edge.to.y),
    weight: if edge.from.x < edge.to.x { 1 } else { -1 },
  })
}

fn strip_sides(edges: [Edge]) -> List<F64> {
  var xs = [-1.0, 1000.0] + edges.map(edge => F64(edge.from.x))
  lines = slanted_lines(edges)
  for a in lines {
    for b in lines {
      (gap, closing) =
        (a.y_at(0.0) - b.y_at(0.0), b.y_at(1.0) - b.y_at(0.0) - a.y_at(1.0) + a.y_at(0.0))
      if closing.abs() < tolerance { continue }
      x = gap / closing
      if a.spans(x) and b.spans(x) { xs.push(x) }
    }
  }

  xs.sort_with((a, b) => a < b)
  var distinct = List<F64>()
  for x in xs {
    if x > (distinct.last() else -2.0) + tolerance { distinct.push(x) }
  }

  distinct
}

fn Line.spans(self, x: F64) -> Bool { min(@x0, @x1) < x < max(@x0, @x1) }

fn cells_of(edges: [Edge], strip: Int, left: F64, right: F64) -> List<Cell> {
  middle = (left + right) / 2.0
  var lines = slanted_lines(edges).filter(line => line.spans(middle))
  for y in [-1.0, 1000.0] {
    lines.push(Line { x0: 0.0, y0: y, x1: 1.0, y1: y, weight: 0 })
  }

  lines.sort_with((a, b) => a.y_at(middle) < b.y_at(middle))

  var cells = List<Cell>(), winding = 0
  for i in 1..lines.size {
    (top, bottom) = (lines[i - 1], lines[i])
    winding += top.weight
    height = bottom.y_at(middle) - top.y_at(middle)
    if height < tolerance { continue }
    cells.push(Cell {
      strip,
      winding,
      area: height * (right - left),
      left: (top.y_at(left), bottom.y_at(left)),
      right: (top.y_at(right), bottom.y_at(right)),
    })
  }

  cells
}

// Whether two cells share a stretch of the line at `x` that no upright edge covers.
fn is_open(edges: [Edge], x: F64, a: (F64, F64), b: (F64, F64)) -> Bool {
  var top = max(a.0, b.0)
  walls =
    edges.filter(edge => edge.from.x == edge.to.x and (F64(edge.from.x) - x).abs() < tolerance)
  for wall in walls.sorted_by(edge => min(edge.from.y, edge.to.y)) {
    if F64(min(wall.from.y, wall.to.y)) < top + tolerance {
      top = max(top, F64(max(wall.from.y, wall.to.y)))
    }
  }

  top + tolerance < min(a.1, b.1)
}
