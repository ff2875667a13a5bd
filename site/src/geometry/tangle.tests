import math
import random
import ../examples { Example }
import ./curve { Steps }
import ./helpers {
  Small, near_misses, passes_along, point, polygon, position, small_polygons, square,
}
import ./path { Node, Path, flatten, node_count }
import ./slow_model { Model }

fn windings(edges: [Edge]) -> List<Int> {
  Tangle.of(edges).enclosed().map(region => region.winding)
}

fn backward(edges: [Edge]) -> List<Edge> { edges.reversed().map(edge => edge.reversed()) }

fn boundary_count(edges: [Edge], rule: FillRule) -> Int {
  Tangle.of(edges).borders.count(border => border.is_boundary(rule))
}

// Random polygons on a grid of `size` units.
fn scribble(seed: Int, size: Int, polygons: Int, corners: Int) -> List<Edge> {
  var rng = random.new(u64(seed)), edges = List<Edge>()
  for _ in 0..polygons {
    edges.append(
      polygon(List.filled_by(corners, _ => (Int(rng.below(size + 1)), Int(rng.below(size + 1)))))
    )
  }

  edges
}

const pentagram = [(50, 0), (79, 90), (2, 35), (98, 35), (21, 90)]

test "the middle of a pentagram is wound twice, and its rim is a boundary only for even-odd" {
  expect windings(polygon(pentagram)).sorted() == [1, 1, 1, 1, 1, 2]
  expect boundary_count(polygon(pentagram), :nonzero) == 10
  expect boundary_count(polygon(pentagram), :even_odd) == 15
}

test "a hole needs the opposite direction" {
  expect windings(square(0, 0, 30) + square(10, 10, 10)).sorted() == [1, 2]
  expect windings(square(0, 0, 30) + backward(square(10, 10, 10))).sorted() == [0, 1]
}

test "an edge that two squares share is no boundary" {
  expect boundary_count(
    square(0, 0, 4) + square(4, 0, 4),
    each(FillRule.nonzero, FillRule.even_odd),
  ) == 6
}

test "a position on an edge is in no region" {
  tangle = Tangle.of(square(2, 2, 4))
  expect tangle.region_at(position(3.0, 3.0)) == 1 and tangle.region_at(position(1.0, 3.0)) == 0
  expect tangle.region_at(position(2.0, 3.0)) is none
}

// Each of the model's regions has to have just one probe in it, so none is a phantom or is missed.
fn expect_same_as_model(edges: [Edge]) {
  model = Model.of(edges)
  var unmatched = model.regions()
  for region in Tangle.of(edges).regions {
    id = model.region_at(region.probe.position)
    twin = unmatched.swap_remove(id) else panic("two probes are in one region")
    expect twin.winding == region.winding and (twin.area - region.area).abs() < 0.000001
    expect region.is_outside() == (id == 0) and (region.area > 0.0) == (id != 0)
  }

  expect unmatched.is_empty()
}

test "the regions are those of a slow model" (polygons: List<List<(Small, Small)>>) {
  set_time_limit(2m)
  expect_same_as_model(small_polygons(polygons))
}

test "the regions of crowded scribbles are those of a slow model" {
  for seed in 0..40 {
    expect_same_as_model(scribble(seed, 6, 2, 6))
    expect_same_as_model(scribble(seed, 30, 5, 2 + seed % 2))
  }
}

test "the regions of every example are those of a slow model" {
  set_time_limit(2m)
  expect_same_as_model(flatten(Example.all[each(0..Example.all.size)].paths(), each(3, 16, 32)))
}

type FewCurves = List<Path> where node_count(it) <= 6

test "the regions of curves are those of a slow model" (paths: FewCurves, steps: Steps) {
  set_time_limit(2m)
  expect_same_as_model(flatten(paths, steps))
}

// Rounding makes the edges of a small curve double back, overlap and shrink to nothing.
test "the regions of cramped and roomy curves are those of a slow model" (seed: u32) {
  set_time_limit(2m)
  var rng = random.new(seed)
  size = [8, 40, 480][rng.below(3)]
  points = List.filled_by(12, _ => point(rng.below(size + 1), rng.below(size + 1)))
  nodes = points.chunks(3).map(it => Node { at: it[0], before: it[1], after: it[2] })
  expect_same_as_model(flatten([Path { nodes: nodes[..3] }, Path { nodes: nodes[3..] }], 12))
}

// A polygon that goes back and forth between two places, and misses each by up to `slack`.
fn zigzag(seed: u32, slack: Int) -> List<Edge> {
  var rng = random.new(seed)
  ends = [(rng.below(20), rng.below(478)), (638 - rng.below(20), rng.below(478))]
  polygon(List.filled_by(10, i => {
    (x, y) = ends[i % 2]
    (Int(x + rng.below(slack + 1)), Int(y + rng.below(slack + 1)))
  }))
}

test "the regions of long edges that nearly overlap are those of a slow model" (seed: u32) {
  set_time_limit(2m)
  expect_same_as_model(zigzag(seed, 2))
  expect_same_as_model(zigzag(seed, 1) + zigzag(seed +% 1, 1))
}

test "the thinnest slivers are those of a slow model" {
  ends = near_misses[each(0..near_misses.size)]
  expect_same_as_model(polygon(ends))
  expect_same_as_model(polygon(ends[0..2]) + polygon(ends[2..4]) + polygon(ends[4..6]))
}

fn expect_consistent(edges: [Edge]) {
  tangle = Tangle.of(edges)

  // Each side's number came from a ray of its own, and yet they differ by just the passes between.
  for border in tangle.borders {
    passes = passes_along(border.piece, edges)
    expect border.right - border.left == passes.forward - passes.backward
    expect border.is_boundary(:even_odd) == ((passes.forward + passes.backward) % 2 == 1)
  }

  // Each region's area, taken as many times as it's wound, adds up to the paths' signed area.
  shoelace = F64(edges.sum(edge => edge.from.x * edge.to.y - edge.from.y * edge.to.x)) / 2.0
  expect (math.sum_of(tangle.regions, it => F64(it.winding) * it.area) - shoelace).abs() < 0.001

  for index, region in tangle.regions { expect tangle.region_at(region.probe.position) == index }

  reversed = Tangle.of(backward(edges))
  expect reversed.regions.map(it => (it.probe, -it.winding))
    == tangle.regions.map(it => (it.probe, it.winding))
}

test "small drawings are consistent" (polygons: List<List<(Small, Small)>>) {
  expect_consistent(small_polygons(polygons))
}

test "scribbles across the whole grid are consistent" {
  for seed in 0..8 { expect_consistent(scribble(seed, 480, 3, 10)) }
}

// On so small a grid, nothing comes between the middle of a piece and a spot this close to it.
test "a border's numbers are those just beside it" (polygons: List<List<(Small, Small)>>) {
  edges = small_polygons(polygons)
  for border in Tangle.of(edges).borders {
    (start, end, line) = (border.piece.start, border.piece.end, border.piece.line)
    (x, y) = ((start.rough_x() + end.rough_x()) / 2.0, (start.rough_y() + end.rough_y()) / 2.0)
    (dx, dy) = (F64(line.dx()) / 1.0e7, F64(line.dy()) / 1.0e7)
    expect winding_number(edges, position(x - dy, y + dx)) == border.right
    expect winding_number(edges, position(x + dy, y - dx)) == border.left
  }
}
