// Says what the board's colors and lines mean, for the lens that's in use.
import ../display/lens { Lens, Paint, Stroke, signed, tint_of }

pub view Legend(lens: Lens) {
  <ul class="legend" aria-label="Legend">
    match lens {
      :winding => {
        <li class="scale">
          <span class="direction">"Counterclockwise"</span>
          <span class="tints">
            for winding in -4..=4 {
              <b class="tint {tint_of(winding).name}">{scale_label(winding)}</b>
            }
          </span>
          <span class="direction">"Clockwise"</span>
        </li>
        <Line stroke={:canceled}>"Edges that cancel"</Line>
      }
      :nonzero | :even_odd => {
        <Swatch paint={:filled}>
          if lens == :nonzero { "Filled: the number isn’t 0" } else { "Filled: the number is odd" }
        </Swatch>
        <Line stroke={:boundary}>"Boundary"</Line>
        <Line stroke={:interior}>"Not a boundary"</Line>
      }
      :difference => {
        <Swatch paint={:disputed}>"Only nonzero fills"</Swatch>
        <Swatch paint={:agreed}>"Both fill"</Swatch>
        <Line stroke={:boundary}>"Boundary for both"</Line>
        <Line stroke={:even_odd_only}>"Only for even-odd"</Line>
        <Line stroke={:nonzero_only}>"Only for nonzero"</Line>
        <Line stroke={:interior}>"For neither"</Line>
      }
    }
  </ul>
}

// The colors stop changing at four turns.
fn scale_label(winding: Int) -> Text {
  if winding == 4 { "≥4" } else if winding == -4 { "≤−4" } else { signed(winding) }
}

view Swatch(paint: Paint, children: view()) {
  <li><i class="swatch {paint.name}"></i>children()</li>
}

view Line(stroke: Stroke, children: view()) {
  <li><i class="line {stroke.name}"></i>children()</li>
}
