import math
import random
import ./helpers { Small, polygon, position, small_polygons, square }
import ./slow_model { ModelRegion, model_regions }

fn windings(edges: [Edge]) -> List<Int> {
  Tangle.of(edges).enclosed().map(region => region.winding)
}

fn backward(edges: [Edge]) -> List<Edge> { edges.reversed().map(edge => edge.reversed()) }

fn boundary_count(edges: [Edge], rule: FillRule) -> Int {
  Tangle.of(edges).borders.count(border => border.is_boundary(rule))
}

// Random polygons on a grid of `size` units.
fn scribble(seed: Int, size: Int, polygons: Int, corners: Int) -> List<Edge> {
  var rng = random.new(u64(seed)), edges = List<Edge>()
  for _ in 0..polygons {
    edges.append(
      polygon(List.filled_by(corners, _ => (Int(rng.below(size + 1)), Int(rng.below(size + 1)))))
    )
  }

  edges
}

const pentagram = [(50, 0), (79, 90), (2, 35), (98, 35), (21, 90)]

test "the middle of a pentagram is wound twice, and its rim is a boundary only for even-odd" {
  expect windings(polygon(pentagram)).sorted() == [1, 1, 1, 1, 1, 2]
  expect boundary_count(polygon(pentagram), :nonzero) == 10
  expect boundary_count(polygon(pentagram), :even_odd) == 15
}

test "a hole needs the opposite direction" {
  expect windings(square(0, 0, 30) + square(10, 10, 10)).sorted() == [1, 2]
  expect windings(square(0, 0, 30) + backward(square(10, 10, 10))).sorted() == [0, 1]
}

test "an edge that two squares share is no boundary" {
  expect boundary_count(
    square(0, 0, 4) + square(4, 0, 4),
    each(FillRule.nonzero, FillRule.even_odd),
  ) == 6
}

test "a position on an edge is in no region" {
  tangle = Tangle.of(square(2, 2, 4))
  expect tangle.region_at(position(3.0, 3.0)) == 1 and tangle.region_at(position(1.0, 3.0)) == 0
  expect tangle.region_at(position(2.0, 3.0)) is none
}

fn expect_same_as_model(edges: [Edge]) {
  var unmatched = model_regions(edges)
  for region in Tangle.of(edges).enclosed() {
    twin = unmatched.find_where(
      it => it.winding == region.winding and (it.area - region.area).abs() < 0.000001
    )
    expect twin is not none and region.area > 0.0
    if twin is some(index) { _ = unmatched.swap_remove(index) }
  }

  expect unmatched.is_empty()
}

test "the regions are those of a slow model" (polygons: List<List<(Small, Small)>>) {
  set_time_limit(2m)
  expect_same_as_model(small_polygons(polygons))
}

test "the regions of crowded scribbles are those of a slow model" {
  for seed in 0..40 {
    expect_same_as_model(scribble(seed, 6, 2, 6))
    expect_same_as_model(scribble(seed, 30, 5, 2 + seed % 2))
  }
}

fn expect_consistent(edges: [Edge]) {
  tangle = Tangle.of(edges)

  // Each side's number came from a ray of its own, and yet they differ by just the passes between.
  for border in tangle.borders {
    expect border.right - border.left == border.piece.forward - border.piece.backward
    expect border.is_boundary(:even_odd) == (border.piece.passes() % 2 == 1)
  }

  // Each region's area, taken as many times as it's wound, adds up to the paths' signed area.
  shoelace = F64(edges.sum(edge => edge.from.x * edge.to.y - edge.from.y * edge.to.x)) / 2.0
  expect (math.sum_of(tangle.regions, it => F64(it.winding) * it.area) - shoelace).abs() < 0.001

  for index, region in tangle.regions { expect tangle.region_at(region.probe.position) == index }

  reversed = Tangle.of(backward(edges))
  expect reversed.regions.map(it => (it.probe, -it.winding))
    == tangle.regions.map(it => (it.probe, it.winding))
}

test "small drawings are consistent" (polygons: List<List<(Small, Small)>>) {
  expect_consistent(small_polygons(polygons))
}

test "scribbles across the whole grid are consistent" {
  for seed in 0..8 { expect_consistent(scribble(seed, 480, 3, 10)) }
}
