// The keyboard. One list of commands feeds both the keys and the help.
import extra/gestures
import widgets/shortcuts { Command }
import ../display/lens { Lens }
import ../editing/reshaping { nudge }
import ./inspection
import ./pointer
import ./sketch
import ./tools { Tool }
import ./viewing

pub type Action = use(Tool) | show(Lens) | step(Int) | snap | reverse_all | undo | redo | escape

pub const commands: List<Command<Action>> = [
  Command { id: :use(:shape), label: "Shape tool", keys: "v" },
  Command { id: :use(:move), label: "Move tool", keys: "m" },
  Command { id: :use(:draw), label: "Draw tool", keys: "p" },
  Command { id: :snap, label: "Snap on or off", keys: "s" },
  Command { id: :reverse_all, label: "Reverse all", keys: "r" },
  Command { id: :step(1), label: "Next point", keys: "]" },
  Command { id: :step(-1), label: "Previous point", keys: "[" },
  Command { id: :show(:winding), label: "Winding", keys: "1" },
  Command { id: :show(:nonzero), label: "Nonzero", keys: "2" },
  Command { id: :show(:even_odd), label: "Even-odd", keys: "3" },
  Command { id: :show(:difference), label: "Disagreement", keys: "4" },
  Command { id: :undo, label: "Undo", keys: "mod+z" },
  Command { id: :redo, label: "Redo", keys: "mod+shift+z" },
  Command { id: :escape, label: "Cancel or deselect", keys: "escape" },
]

var listener = shortcuts.Listener()

pub fn press_anywhere(event: KeyEvent) {
  if event.in_text_field { return }
  action = @listener.press(event, commands) else return
  match action {
    :use(tool) => tools.choose(tool)
    :show(lens) => viewing.look_through(lens)
    :step(direction) => step_selection(direction)
    :snap => tools.toggle_snapping()
    :reverse_all => sketch.change(it => it.reverse_all())
    :undo => sketch.undo()
    :redo => sketch.redo()
    :escape => if not pointer.call_off() { let_go() }
  }
}

// The board takes the focus, so that the arrow keys then move the point.
fn step_selection(direction: Int) {
  sketch.change(it => it.step_selection(direction))
  Window.focus("board")
}

fn let_go() {
  if tools.tool == :draw { tools.finish_path() } else { sketch.select(none) }
  inspection.clear()
}

// These keys mean other things to other controls, so they only work while the board has the focus.
pub fn press_on_board(event: KeyEvent) {
  // With one of these held, a key is the browser's, as Alt+Left is for Back.
  if event.ctrl or event.alt or event.meta { return }
  if event.key == "Enter" {
    let_go()
  } else if event.key is "Delete" | "Backspace" {
    sketch.change(it => it.remove_selected())
  } else if sketch.kept.selected is not none and direction_of(event.key) is some((dx, dy)) {
    step = if event.shift { tools.coarse_snap } else { tools.snap }
    sketch.change_selected((edit it, id) => nudge(edit it.node(id), dx * step, dy * step))
  } else {
    viewing.follow(gestures.key(event, viewing.camera.width, viewing.camera.height) else return)
  }

  event.prevent_default()
}

fn direction_of(key: Str) -> (Int, Int)? {
  match key {
    "ArrowLeft" => (-1, 0)
    "ArrowRight" => (1, 0)
    "ArrowUp" => (0, -1)
    "ArrowDown" => (0, 1)
    else => none
  }
}
