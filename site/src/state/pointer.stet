// Turns presses, drags and pinches on the board into changes to the drawing and the camera.
import extra/gestures
import widgets/toasts
import ../editing/dragging { Drag, Grip, snapped }
import ../editing/drawing { Drawing, NodeId }
import ../editing/reshaping { toggle_corner }
import ../editing/targets { Target, target_at }
import ../geometry/path { max_nodes }
import ../geometry/spot { Spot }
import ./inspection
import ./sketch
import ./tools
import ./viewing

// A press that has hold of something, and the drawing as it was then.
data Hold { grip: Grip, from: Spot, drawing: Drawing }

var pointers = gestures.Pointers.new()
var taps = gestures.Taps.new()

// A press that holds nothing pans the board. One that has been called off does nothing more.
type Press = free | holding(Hold) | called_off

var press = Press.free

// Where the pointer is on the grid, while it's over the board with no button down.
var hovered: Spot? = none

// How close a pointer has to be to something, in pixels.
const mouse_reach = 9.0
const finger_reach = 20.0

pub live hovered_target = @hovered.map(spot => target_near(spot, mouse_reach)) else none

fn target_near(spot: Spot, reach: F64) -> Target? {
  target_at(sketch.kept, spot, reach / viewing.camera.scale())
}

fn spot_of(event: PointerEvent) -> Spot { viewing.camera.to_grid(Spot { x: event.x, y: event.y }) }

pub fn put_down(event: PointerEvent) {
  if event.button != 0 { return }
  @pointers.press(event)
  @hovered = none
  @press = :free

  // A second finger turns whatever the first was doing into a pinch.
  if @pointers.count() > 1 { return sketch.drop_preview() }

  spot = spot_of(event)
  target = target_near(spot, if event.touch { finger_reach } else { mouse_reach })
  if tools.tool == :draw { return put_pen_down(spot, target) }
  part = target else return
  sketch.select(part.node_id())
  take_hold(if tools.tool == :move { :path(part) } else { :part(part) }, spot)
}

fn take_hold(grip: Grip, from: Spot) {
  if grip is :pen(_) and not has_room() { return }
  @press = :holding(Hold { grip, from, drawing: sketch.kept })
}

// A press on either end of the path that's being drawn finishes it. One on any other node puts the
// new node exactly there, which is how corners are made to touch.
fn put_pen_down(spot: Spot, target: Target?) {
  if target is some(:node(id)) {
    if sketch.kept.selected is some(last) and (id == last or id == NodeId { ..last, index: 0 }) {
      @press = :called_off
      return tools.finish_path()
    }

    return take_hold(:pen(sketch.kept.node(id).at), spot)
  }

  take_hold(:pen(snapped(spot, tools.snap)), spot)
}

pub fn move(event: PointerEvent) {
  if @pointers.count() == 0 { @hovered = spot_of(event) }
  motion = @pointers.move(event) else return
  match @current_press {
    :free => viewing.follow(motion)
    :holding(hold) => {
      drag = Drag {
        grip: hold.grip,
        from: hold.from,
        to: spot_of(event),
        snap: tools.snap,
        is_alone: event.alt,
      }

      sketch.show_preview(drag.applied_to(hold.drawing))
    }
    :called_off => {}
  }
}

// A key, such as Undo's, can change the drawing in the middle of a drag, and that ends the drag.
live current_press: Press = if @press is :holding(hold) and hold.drawing != sketch.kept {
  :called_off
} else {
  @press
}

pub fn lift(event: PointerEvent) {
  is_tap = @pointers.lift(event)
  ended = copy @current_press
  @press = :free
  match ended {
    :free => if is_tap {
      sketch.select(none)
      inspection.inspect_at(spot_of(event))
    }
    :holding(hold) => if is_tap {
      tap(hold.grip, @taps.is_double(event))
    } else {
      sketch.keep_preview()
    }
    :called_off => {}
  }
}

fn tap(grip: Grip, is_double: Bool) {
  match grip {
    :pen(at) => sketch.change(it => it.add_corner(at))
    :part(:node(id)) if is_double =>
      sketch.change(it => toggle_corner(edit it.paths[id.path], id.index))
    :part(:curve(id, t)) if is_double => if has_room() { sketch.change(it => it.divide(id, t)) }
    else => {}
  }
}

// Tells the person if there's no room for another node.
fn has_room() -> Bool {
  if sketch.kept.is_full() {
    toasts.show("A drawing can’t have more than {max_nodes} points.", kind: :warning)
  }

  not sketch.kept.is_full()
}

pub fn cancel(event: PointerEvent) {
  @pointers.cancel(event)
  _ = call_off()
}

// Puts back whatever is being dragged. Returns false if nothing was.
pub fn call_off() -> Bool {
  if @press is not :holding(_) { return false }
  @press = :called_off
  sketch.drop_preview()
  true
}

pub fn leave() { @hovered = none }
