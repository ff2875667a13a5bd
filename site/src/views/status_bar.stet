// The line under the board. It says what the tool does, or else has the selected point's controls.
import icons { Icon }
import extra/zoomable/buttons
import ../display/camera { most_zoom }
import ../editing/reshaping { move_node, toggle_corner }
import ../geometry/grid { Point }
import ../geometry/path { Node }
import ../state/sketch
import ../state/tools
import ../state/viewing

pub view StatusBar() {
  <div class="status-bar">
    <div class="status-line"><Status/></div>
    <div class="zoom">
      <buttons.Buttons
        can_zoom_in={viewing.camera.zoom.scale < most_zoom}
        can_zoom_out={viewing.camera.zoom.scale > 1.0}
        on.zoom={viewing.zoom_by(value)}
      />
    </div>
  </div>
}

view Status() {
  if tools.tool == :draw {
    <p class="hint">{tools.tool.hint}</p>
    if sketch.kept.selected is not none {
      <button class="small" on.click={tools.finish_path()}>"Finish path"</button>
    }
  } else if sketch.drawing.selected is some(id) {
    <PointControls node={sketch.drawing.node(id)} key={(id.path, id.index)}/>
  } else {
    <p class="hint">{tools.tool.hint}</p>
  }
}

fn move_selected(to: Point) {
  sketch.change_selected((edit it, id) => move_node(edit it.node(id), to))
}

view PointControls(node: Node) {
  <strong>"Point"</strong>
  <label>
    "x"
    <input
      type="number"
      min="0"
      max={grid.width}
      value={node.at.x}
      on.change={move_selected(Point { ..node.at, x: value })}
    />
  </label>
  <label>
    "y"
    <input
      type="number"
      min="0"
      max={grid.height}
      value={node.at.y}
      on.change={move_selected(Point { ..node.at, y: value })}
    />
  </label>
  <button
    class="small"
    on.click={sketch.change_selected(
      (edit it, id) => toggle_corner(edit it.paths[id.path], id.index)
    )}
  >
    if node.is_corner() { "Make smooth" } else { "Make corner" }
  </button>
  <button
    class="small icon"
    aria-label="Delete point"
    data-tip="Delete point"
    on.click={sketch.change(it => it.remove_selected())}
  >
    <Icon name={icons.trash_2}/>
  </button>
}
