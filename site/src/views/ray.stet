// Draws the inspected region's ray on the board, with a mark at each edge that it crosses.
import ../display/ray { marks_for }
import ../geometry/probe { Probe }
import ../geometry/spot { Spot }
import ../state/inspection
import ../state/viewing

const mark_width = 22.0

pub view Ray(probe: Probe) {
  live start = viewing.camera.to_screen(probe.spot())

  <g class="ray">
    <line
      x1={max(@start.x, -10.0)}
      y1={@start.y}
      x2={max(@start.x, viewing.camera.width)}
      y2={@start.y}
    />
    <circle class="probe" cx={@start.x} cy={@start.y} r="4"/>
    for i, mark in marks_for(inspection.hits, mark_width / viewing.camera.scale()) key i {
      x = viewing.camera.to_screen(Spot { x: mark.x, y: 0.0 }).x
      <circle cx={x} cy={@start.y} r="3"/>
      if mark.down > 0 { <Count x={x} y={@start.y + 15.0} text="+{mark.down}"/> }
      if mark.up > 0 { <Count x={x} y={@start.y - 15.0} text="−{mark.up}"/> }
    }
  </g>
}

view Count(x: F64, y: F64, text: Str) {
  <rect x={x - mark_width / 2.0} y={y - 8.0} width={mark_width} height="16" rx="8"/>
  <text x={x} y={y}>{text}</text>
}
