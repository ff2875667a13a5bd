// The document that a person edits. The selection is part of it, so that Undo brings that back too.
import ../formats/fitting { Fit }
import ../formats/original { Original }
import ../formats/pasted { Pasted, reads_as }
import ../geometry/curve { Steps }
import ../geometry/grid { Point }
import ../geometry/path { Node, Path, max_nodes, node_count, reverse_all }
import ./reshaping

pub const usual_steps = 16

pub data NodeId { path: Size, index: Size }

pub data Drawing {
  paths: List<Path>,
  steps: Steps = usual_steps,
  selected: NodeId? = none,
  pasted: Pasted? = none,
}

pub fn Drawing.of(pasted: Pasted, steps: Steps) -> Drawing {
  Drawing { paths: pasted.paths, steps, pasted }
}

// Pasted data only stands for the very paths that it became, so no edit can leave it out of date.
pub fn Drawing.original(self) -> Original {
  claim if result.is_pasted {
    reads_as(result.text, @paths, result.fit)
  } else {
    identical(result, Original.drawn(@paths))
  }

  claim if @pasted is some(pasted) and pasted.paths == @paths { result.text == pasted.text }

  pasted = @unedited_pasted() else return Original.drawn(@paths)
  Original { text: pasted.text, is_pasted: true, fit: pasted.fit }
}

// How the original's coordinates, which the path data box uses, are placed on the grid.
pub fn Drawing.fit(self) -> Fit {
  claim identical(result, @original().fit)

  @unedited_pasted()?.fit else Fit {}
}

fn Drawing.unedited_pasted(self) -> read Pasted? {
  if @pasted is some(pasted) and pasted.paths == @paths { pasted } else { none }
}

// After this, an edit that puts the points back doesn't bring back the pasted data.
pub fn Drawing.forget_pasted_if_edited(edit self) {
  if @unedited_pasted() is none { @pasted = none }
}

pub fn Drawing.node(self, id: NodeId) -> edit Node { @paths[id.path].nodes[id.index] }

pub fn Drawing.node_ids(self) -> List<NodeId> {
  var ids = List<NodeId>()
  for path in 0..@paths.size {
    for index in 0..@paths[path].nodes.size { ids.push(NodeId { path, index }) }
  }

  ids
}

pub fn Drawing.is_full(self) -> Bool { node_count(@paths) >= max_nodes }

// Adds a corner after the selected node, or else starts a new path with it, and selects it.
pub fn Drawing.add_corner(edit self, at: Point) {
  if @is_full() { return }
  if @selected is some(id) {
    @paths[id.path].nodes.insert(id.index + 1, Node.corner(at))
    @selected = NodeId { ..id, index: id.index + 1 }
  } else {
    @selected = NodeId { path: @paths.size, index: 0 }
    @paths.push(Path { nodes: [Node.corner(at)] })
  }
}

// Adds a node at `t` on the curve that leaves another, and selects it.
pub fn Drawing.divide(edit self, from: NodeId, t: F64) {
  if @is_full() { return }
  reshaping.divide(edit @paths[from.path], from.index, t)
  @selected = NodeId { ..from, index: from.index + 1 }
}

// The selection goes back to the node before, and a path goes when its last node does.
pub fn Drawing.remove_selected(edit self) {
  id = copy @selected else return
  if @paths[id.path].nodes.size == 1 { return @remove_path(id.path) }
  _ = @paths[id.path].nodes.remove(id.index)
  @selected = NodeId { ..id, index: (id.index - 1).floor_mod(@paths[id.path].nodes.size) }
}

pub fn Drawing.remove_path(edit self, path: Size) {
  _ = @paths.remove(path)
  @selected = none
}

// The same node stays selected, though its number changes.
pub fn Drawing.reverse_path(edit self, path: Size) {
  @paths[path] = @paths[path].reversed()
  @pasted = none  // A path that was rounded to a point is the same backward, but its data isn't.
  if edit @selected is some(id) and id.path == path {
    id.index = @paths[path].nodes.size - 1 - id.index
  }
}

pub fn Drawing.reverse_all(edit self) {
  claim @paths == reverse_all(old @paths) and @steps == old @steps

  @paths = reverse_all(@paths)
  @pasted = none
  if edit @selected is some(id) { id.index = @paths[id.path].nodes.size - 1 - id.index }
}

// Moves the selection through all the nodes in turn, forward for 1 and back for -1.
pub fn Drawing.step_selection(edit self, direction: Int) {
  ids = @node_ids()
  if ids.is_empty() { return }
  current = ids.find_where(id => @selected == id)
  next = if current is some(at) { at + direction } else { min(direction, 0) }
  @selected = ids[next.floor_mod(ids.size)]
}
