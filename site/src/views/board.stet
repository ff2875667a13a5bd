// The large picture, where the drawing is edited.
import page
import extra/gestures
import ../display/lens { signed }
import ../display/overlay { trace_curves }
import ../geometry/grid
import ../geometry/spot { Spot }
import ../state/comparing
import ../state/inspection
import ../state/keys
import ../state/pointer
import ../state/sketch
import ../state/tools
import ../state/viewing
import ./differences { Marks }
import ./nodes { Arrows, Nodes }
import ./picture { Picture }
import ./ray { Ray }

pub view Board() {
  live origin = viewing.camera.to_screen(Spot { x: 0.0, y: 0.0 })
  live scale = viewing.camera.scale()

  task measure {
    await page.watch_rect("#board", box => if box is some(it) {
      viewing.resize(it.width, it.height)
    })
  }

  <svg
    id="board"
    role="application"
    aria-label="Drawing"
    tabindex="0"
    class.drawing={tools.tool == :draw}
    class.over-part={pointer.hovered_target is not none}
    on.pointerdown={pointer.put_down(event)}
    on.pointermove={pointer.move(event)}
    on.pointerup={pointer.lift(event)}
    on.pointercancel={pointer.cancel(event)}
    on.pointerleave={pointer.leave()}
    on.keydown={keys.press_on_board(event)}
    on.wheel.prevent={viewing.follow(gestures.wheel(event, always_zooms: true))}
  >
    <g transform="translate({@origin.x} {@origin.y}) scale({@scale})">
      <Paper scale={@scale}/>
      <Picture lens={viewing.lens} scale={@scale} number={0}/>
      if inspection.index is some(index) and index > 0 {
        <path class="inspected" d={sketch.tracing.regions[index]}/>
      }
      if viewing.shows_original {
        <path class="overlay" d={trace_curves(comparing.original.curves_on_grid())}/>
      }
    </g>
    <Marks/>
    <Arrows/>
    <Labels/>
    if inspection.index is some(index) { <Ray probe={sketch.tangle.regions[index].probe}/> }
    <Nodes/>
  </svg>
}

const every_tenth_line = grid_lines(10)
const every_line = grid_lines(1)

fn grid_lines(gap: Int) -> Text {
  var lines = ""
  for x in 0..=grid.width / gap { lines.add("M{x * gap},0V{grid.height}") }
  for y in 0..=grid.height / gap { lines.add("M0,{y * gap}H{grid.width}") }
  lines
}

view Paper(scale: F64) {
  <rect class="paper" width={grid.width} height={grid.height}/>
  <path class="grid-lines" d={every_tenth_line}/>
  if scale >= 8.0 { <path class="grid-lines" d={every_line}/> }
}

// A region that has less room than this, in pixels, gets a dot in place of its number.
const label_room = 6.0

view Labels() {
  live largest = 9.0 + 7.0 * viewing.camera.scale()

  <g class="labels">
    for index, region in sketch.tangle.enclosed() key index {
      at = viewing.camera.to_screen(region.probe.spot())
      room = region.probe.clearance * viewing.camera.scale()
      if not viewing.camera.shows(at) { continue }
      if room >= label_room {
        // The inspected region's number makes way for the start of its ray.
        shift = if inspection.index == index + 1 { 17.0 } else { 0.0 }
        <text
          x={at.x - shift}
          y={at.y}
          font-size={min(room * 1.1, @largest).clamp(9.0, 17.0)}
          class="on-{viewing.lens.paint(region.winding).name}"
        >
          {signed(region.winding)}
        </text>
      } else {
        <circle cx={at.x} cy={at.y} r="2"/>
      }
    }
  </g>
}
