// A second way to find the regions, which shares no step with the real one. It slices the drawing
// into upright strips, and joins the cells of neighboring strips wherever no edge parts them. It
// decides everything in exact fractions, so it's right for any drawing, however thin its slivers.
import ./grid { Edge, Position, ticks_per_unit }

data Fraction { top: Int, bottom: Int } where bottom > 0

fn whole(n: Int) -> Fraction { Fraction { top: n, bottom: 1 } }
fn Fraction.rough(self) -> F64 { F64(@top) / F64(@bottom) }

fn Fraction.is_less(self, other: Fraction) -> Bool {
  i128(@top) * i128(other.bottom) < i128(other.top) * i128(@bottom)
}

fn Fraction.is_same(self, other: Fraction) -> Bool {
  not @is_less(other) and not other.is_less(self)
}

fn least(a: Fraction, b: Fraction) -> Fraction {
  if b.is_less(a) { b } else { a }
}

fn most(a: Fraction, b: Fraction) -> Fraction {
  if a.is_less(b) { b } else { a }
}

// From `left` to `right`, y is (offset + rise * x) / run. The winding number is `weight` more
// below.
data Line { left: Int, right: Int, offset: Int, rise: Int, run: Int, weight: Int }

fn Line.y_at(self, x: Fraction) -> Fraction {
  Fraction { top: @offset * x.bottom + @rise * x.top, bottom: @run * x.bottom }
}

fn Line.spans(self, left: Fraction, right: Fraction) -> Bool {
  not left.is_less(whole(@left)) and not whole(@right).is_less(right)
}

// The part of a strip between two lines.
data Cell { id: Int, top: Line, bottom: Line, winding: Int, area: F64 }
data Strip { left: Fraction, right: Fraction, cells: List<Cell> }

pub data ModelRegion { winding: Int, area: F64 }

// A region is known by the lowest id among its cells, so the outside is 0.
pub type Model { strips: List<Strip>, parents: List<Int> }

pub fn Model.of(edges: [Edge]) -> Model {
  lines = slanted_lines(edges)
  xs = strip_sides(edges, lines)
  var model = Model { strips: [], parents: [] }
  for i in 1..xs.size {
    strip = strip_of(lines, xs[i - 1], xs[i], model.parents.size)
    for cell in strip.cells { model.parents.push(cell.id) }
    if copy model.strips.last() is some(before) { model.join(before, strip, edges) }
    model.strips.push(strip)
  }

  model
}

fn Model.join(edit self, before: Strip, after: Strip, edges: [Edge]) {
  x = after.left
  walls = edges
    .filter(edge => edge.from.x == edge.to.x and whole(edge.from.x).is_same(x))
    .sorted_by(edge => min(edge.from.y, edge.to.y))
  for a in before.cells {
    for b in after.cells {
      if not is_open(a, b, x, walls) { continue }
      (one, other) = (@region_of(a.id), @region_of(b.id))
      @parents[max(one, other)] = min(one, other)
      @parents[b.id] = min(one, other)
    }
  }
}

fn Model.region_of(self, cell: Int) -> Int {
  var at = cell
  while @parents[at] != at { at = @parents[at] }
  at
}

pub fn Model.regions(self) -> Map<Int, ModelRegion> {
  var regions = Map<Int, ModelRegion>()
  for cell in @strips.flat_map(strip => strip.cells) {
    id = @region_of(cell.id)
    edit region = regions.get_or_insert(id, ModelRegion { winding: cell.winding, area: 0.0 })
    if id != 0 { region.area += cell.area }
  }

  regions
}

// For a position that's on no edge.
pub fn Model.region_at(self, position: Position) -> Int {
  x = Fraction { top: position.x, bottom: ticks_per_unit }
  y = Fraction { top: position.y, bottom: ticks_per_unit }
  strip = @strips.first_where(it => x.is_less(it.right)) else panic("it's off the model")
  cell = strip.cells.first_where(it => y.is_less(it.bottom.y_at(x))) else panic("it's too low")
  @region_of(cell.id)
}

// These are past any position.
const far = 2000

fn slanted_lines(edges: [Edge]) -> List<Line> {
  frame =
    [-far, far].map(y => Line { left: -far, right: far, offset: y, rise: 0, run: 1, weight: 0 })
  frame + edges.filter(edge => edge.from.x != edge.to.x).map(line_of)
}

fn line_of(edge: Edge) -> Line {
  (a, b, weight) = if edge.from.x < edge.to.x {
    (edge.from, edge.to, 1)
  } else {
    (edge.to, edge.from, -1)
  }

  (rise, run) = (b.y - a.y, b.x - a.x)
  Line { left: a.x, right: b.x, offset: a.y * run - rise * a.x, rise, run, weight }
}

fn strip_sides(edges: [Edge], lines: [Line]) -> List<Fraction> {
  var xs = [whole(-far), whole(far)] + edges.map(edge => whole(edge.from.x))
  for a in lines {
    for b in lines {
      closing = a.rise * b.run - b.rise * a.run
      if closing <= 0 { continue }
      x = Fraction { top: b.offset * a.run - a.offset * b.run, bottom: closing }
      if a.spans(x, x) and b.spans(x, x) { xs.push(x) }
    }
  }

  xs.sort_with((a, b) => a.is_less(b))
  var distinct = List<Fraction>()
  for x in xs {
    if distinct.is_empty() or distinct[distinct.size - 1].is_less(x) { distinct.push(x) }
  }

  distinct
}

fn strip_of(all_lines: [Line], left: Fraction, right: Fraction, first_id: Int) -> Strip {
  var lines = all_lines.filter(line => line.spans(left, right))
  lines.sort_with((a, b) => is_over(a, b, left, right))

  var cells = List<Cell>(), winding = 0
  for i in 1..lines.size {
    (top, bottom) = (lines[i - 1], lines[i])
    winding += top.weight
    if not is_over(top, bottom, left, right) { continue }
    heights = [left, right].map(x => bottom.y_at(x).rough() - top.y_at(x).rough())
    area = (heights[0] + heights[1]) / 2.0 * (right.rough() - left.rough())
    cells.push(Cell { id: first_id + cells.size, top, bottom, winding, area })
  }

  Strip { left, right, cells }
}

// No lines cross within a strip, so one that's higher at either side is higher all the way.
fn is_over(a: Line, b: Line, left: Fraction, right: Fraction) -> Bool {
  a.y_at(left).is_less(b.y_at(left)) or a.y_at(right).is_less(b.y_at(right))
}

// Whether two cells share a stretch of the line at `x` that none of its upright edges covers.
fn is_open(a: Cell, b: Cell, x: Fraction, walls: [Edge]) -> Bool {
  var top = most(a.top.y_at(x), b.top.y_at(x))
  for wall in walls {
    if not top.is_less(whole(min(wall.from.y, wall.to.y))) {
      top = most(top, whole(max(wall.from.y, wall.to.y)))
    }
  }

  top.is_less(least(a.bottom.y_at(x), b.bottom.y_at(x)))
}
