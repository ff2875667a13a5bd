import icons { Icon }
import ../state/sketch
import ../state/tools { Tool }
import ../state/viewing

fn icon_of(tool: Tool) -> icons.Drawing {
  match tool {
    :shape => icons.spline
    :move => icons.move
    :draw => icons.pen_tool
  }
}

pub view Toolbar() {
  <div class="toolbar">
    <div class="segmented" role="group" aria-label="Tool">
      for tool in Tool.all {
        <button aria-pressed={tools.tool == tool} on.click={tools.choose(tool)}>
          <Icon name={icon_of(tool)}/>{tool.label}
        </button>
      }
    </div>
    <button
      class="ghost"
      aria-label="Snap"
      aria-pressed={tools.is_snapping}
      data-tip="Snap points to every tenth line"
      on.click={tools.toggle_snapping()}
    >
      <Icon name={icons.magnet}/><span class="words">"Snap"</span>
    </button>
    <button
      class="ghost"
      aria-label="Show original"
      aria-pressed={viewing.shows_original}
      data-tip="Draw the original over the board, with nothing rounded or flattened"
      on.click={viewing.toggle_original()}
    >
      <Icon name={icons.layers_2}/><span class="words">"Show original"</span>
    </button>
    <button
      class="ghost"
      aria-label="Reverse all"
      data-tip="Reverse every path, which negates every number"
      disabled={sketch.kept.paths.is_empty()}
      on.click={sketch.change(it => it.reverse_all())}
    >
      <Icon name={icons.arrow_left_right}/><span class="words">"Reverse all"</span>
    </button>
    <button
      class="ghost icon end"
      aria-label="Undo"
      data-tip="Undo"
      disabled={not sketch.can_undo}
      on.click={sketch.undo()}
    >
      <Icon name={icons.undo_2}/>
    </button>
    <button
      class="ghost icon"
      aria-label="Redo"
      data-tip="Redo"
      disabled={not sketch.can_redo}
      on.click={sketch.redo()}
    >
      <Icon name={icons.redo_2}/>
    </button>
  </div>
}
