// The proof that reversing a drawing negates its winding numbers, from its curves on.
import ./curve { Curve, Steps, flattens_the_same_backward }
import ./grid { Position }
import ./path { Path, flatten, reverse_all }
import ./sums { mirrored_opposites, sum_of_parts }
import ./winding { crossing, winding_number }

// Reversing every path negates the winding number everywhere.
pub proof fn reversing_negates(paths: [Path], steps: Steps, position: Position) {
  claim winding_number(flatten(reverse_all(paths), steps), position)
    == -winding_number(flatten(paths, steps), position)

  prove every path in paths {
    winding_number(path.reversed().edges(steps), position)
      == -winding_number(path.edges(steps), position)
  } by {
    reversed_path_negates(path, steps, position)
  }

  // Each drawing's number is the sum of its paths' numbers, and those are opposites, path by path.
  drawing_adds_its_paths(paths, steps, position)
}

proof fn reversed_curve_negates(curve: Curve, steps: Steps, position: Position) {
  claim winding_number(curve.reversed().edges(steps), position)
    == -winding_number(curve.edges(steps), position)

  count = curve.edge_count(steps)
  (forward, backward) = (curve.edges(steps), curve.reversed().edges(steps))
  prove every i in 0..count {
    crossing(backward[i], position) == -crossing(forward[count - 1 - i], position)
  } by {
    flattens_the_same_backward(curve, count - i, count)
    flattens_the_same_backward(curve, count - 1 - i, count)
  }

  mirrored_opposites(backward, forward, edge => crossing(edge, position))
}

proof fn reversed_path_negates(path: Path, steps: Steps, position: Position) {
  claim winding_number(path.reversed().edges(steps), position)
    == -winding_number(path.edges(steps), position)

  // The curves come in the opposite order, except that the one that closes the path is still last.
  if path.nodes.is_empty() { return }
  last = path.nodes.size - 1
  (forward, backward) = (path.curves(), path.reversed().curves())
  prove every i in 0..last { backward[i] == forward[last - 1 - i].reversed() }
  prove backward[last] == forward[last].reversed()
  prove every curve in forward {
    winding_number(curve.reversed().edges(steps), position)
      == -winding_number(curve.edges(steps), position)
  } by {
    reversed_curve_negates(curve, steps, position)
  }

  mirrored_opposites(
    backward[..last],
    forward[..last],
    curve => winding_number(curve.edges(steps), position),
  )
  prove backward.sum(curve => winding_number(curve.edges(steps), position))
    == -forward.sum(curve => winding_number(curve.edges(steps), position))
  path_adds_its_curves(path, steps, position)
}

proof fn path_adds_its_curves(path: Path, steps: Steps, position: Position) {
  claim winding_number(path.edges(steps), position)
    == path.curves().sum(curve => winding_number(curve.edges(steps), position))

  sum_of_parts(path.curves(), curve => curve.edges(steps), edge => crossing(edge, position))
}

proof fn drawing_adds_its_paths(paths: [Path], steps: Steps, position: Position) {
  claim winding_number(flatten(paths, steps), position)
    == paths.sum(path => winding_number(path.edges(steps), position))

  sum_of_parts(paths, path => path.edges(steps), edge => crossing(edge, position))
}
