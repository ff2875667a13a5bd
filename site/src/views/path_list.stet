// The paths one by one, and how finely their curves are flattened.
import icons { Icon }
import ../editing/drawing { Drawing, NodeId }
import ../geometry/curve { max_steps }
import ../geometry/path { Path }
import ../state/sketch

pub view PathList() {
  <section>
    <h2>"Paths"</h2>
    if sketch.drawing.paths.is_empty() {
      <p class="muted">"There are none yet. Draw one, or paste some path data."</p>
    }
    <ul tabindex="-1">
      for index, path in sketch.drawing.paths key index { <PathRow index={index} path={path}/> }
    </ul>
  </section>
}

view PathRow(index: Size, path: Path) {
  live number = index + 1

  <li class.chosen={sketch.drawing.selected?.path == index}>
    <button
      class="plain name"
      aria-label="Select path {@number}"
      on.click={sketch.select(NodeId { path: index, index: 0 })}
    >
      "Path {@number} " <small>{path.nodes.size.with_noun("point", "points")}</small>
    </button>
    <button
      class="ghost small"
      aria-label="Reverse path {@number}"
      on.click={sketch.change(it => it.reverse_path(index))}
    >
      <Icon name={icons.arrow_left_right}/>"Reverse"
    </button>
    <button
      class="ghost small icon"
      aria-label="Delete path {@number}"
      data-tip="Delete"
      on.click={sketch.change(it => it.remove_path(index))}
    >
      <Icon name={icons.trash_2}/>
    </button>
  </li>
}

// The slider shows each value as it passes, but only the last is a step to undo.
pub view Flattening() {
  <section>
    <h2>"Flattening"</h2>
    <input
      type="range"
      aria-label="Edges for each curve"
      min="1"
      max={max_steps}
      value={sketch.drawing.steps}
      on.input={sketch.show_preview(Drawing { ..sketch.kept, steps: value })}
      on.change={sketch.change(it => it.steps = value)}
    />
    <p class="muted flattening">
      "Each curve becomes {sketch.drawing.steps.with_noun("edge", "edges")}. "
      "There are {sketch.tangle.edges.size.with_commas()} in all, which split into {sketch.tangle.borders.size.with_commas()} pieces."
    </p>
  </section>
}
