import ../formats/path_reader
import ../geometry/helpers { point }
import ../geometry/spot { Spot }
import ./targets { target_at }

fn drawing_of(text: Str) -> Drawing { Drawing { paths: path_reader.read(text).paths } }

type Step =
  | add(Point)
  | divide(u8)
  | remove
  | remove_path(u8)
  | reverse_path(u8)
  | reverse_all
  | next
  | previous
  | deselect

test "no edits leave an empty path, or select a node that isn't there" (steps: List<Step>) {
  var drawing = drawing_of("M0 0h9v9z M5 5C9 9 0 9 5 5")
  for step in steps {
    (ids, count) = (drawing.node_ids(), drawing.paths.size)
    match step {
      :add(at) => drawing.add_corner(at)
      :divide(n) => if count > 0 { drawing.divide(ids[n % ids.size], 0.5) }
      :remove => drawing.remove_selected()
      :remove_path(n) => if count > 0 { drawing.remove_path(n % count) }
      :reverse_path(n) => if count > 0 { drawing.reverse_path(n % count) }
      :reverse_all => drawing.reverse_all()
      :next => drawing.step_selection(1)
      :previous => drawing.step_selection(-1)
      :deselect => drawing.selected = none
    }

    expect drawing.paths.all(path => not path.nodes.is_empty())
    if drawing.selected is some(id) { expect drawing.node_ids().has(id) }
  }
}

test "the same node stays selected when its path is reversed" {
  var drawing = Drawing {
    ..drawing_of("M0 0h9v9z M20 20h9v9h-9z"),
    selected: NodeId { path: 1, index: 1 },
  }

  match each(0, 1, 2) {
    0 => drawing.reverse_path(0)
    1 => drawing.reverse_path(1)
    else => drawing.reverse_all()
  }

  expect drawing.selected.map(id => drawing.node(id).at) == point(29, 20)
}

test "a full drawing takes no more nodes" {
  var drawing = drawing_of("M0 0" + " h1".repeat(198))
  drawing.add_corner(point(5, 5))
  drawing.add_corner(point(6, 6))
  drawing.divide(NodeId { path: 0, index: 0 }, 0.5)
  expect node_count(drawing.paths) == 200
}

test "a node is found before a curve, and a handle only if its node is selected" {
  var drawing = drawing_of("M0,80 C0,0 80,0 80,80 Z")
  (first, second) = (NodeId { path: 0, index: 0 }, NodeId { path: 0, index: 1 })
  expect target_at(drawing, Spot { x: 76.0, y: 80.0 }, 5.0) == :node(second)
  expect target_at(drawing, Spot { x: 20.0, y: 83.0 }, 5.0) == :curve(second, 0.75)
  expect target_at(drawing, Spot { x: 40.0, y: 20.0 }, 5.0) == :curve(first, 0.5)
  expect target_at(drawing, Spot { x: 80.0, y: 1.0 }, 5.0) is none
  drawing.selected = second
  expect target_at(drawing, Spot { x: 80.0, y: 1.0 }, 5.0) == :handle(second, :before)
}

test "reversing ends the pasted data, even of a path that's the same backward on the grid" {
  var drawing = Drawing.of(Pasted.read("M.1 .1 h.2 v.2 z M200 200 h0"), 4)
  expect drawing.original().is_pasted
  if each(true, false) { drawing.reverse_all() } else { drawing.reverse_path(0) }
  expect drawing.original()
    == Original { text: "M0,0 L0,0 L0,0 Z M200,200 L200,200 Z", is_pasted: false, fit: Fit {} }
}

type FewPaths = List<Path> where node_count(it) <= max_nodes

test "a drawing that wasn't pasted has the fit that reading its original would give" (
  paths: FewPaths,
) {
  drawing = Drawing { paths }
  expect drawing.fit() == path_reader.read(drawing.original().text).fit
}
