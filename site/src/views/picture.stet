import ../display/lens { Lens }
import ../state/sketch

// The regions and their borders, in the grid's own units. `scale` is how many pixels a unit takes,
// and `number` tells this picture from the others on the page.
pub view Picture(lens: Lens, scale: F64, number: Int) {
  <pattern
    id="hatch-{number}"
    width="7"
    height="7"
    patternUnits="userSpaceOnUse"
    patternTransform="scale({1.0 / scale}) rotate(45)"
  >
    <rect class="stripe" width="2" height="7"/>
  </pattern>
  for layer in sketch.tracing.paint_layers(sketch.tangle, lens) key layer.style {
    <path class="paint {layer.style.name}" d={layer.outline}/>
    if layer.style == :disputed { <path fill="url(#hatch-{number})" d={layer.outline}/> }
  }
  for layer in sketch.tracing.stroke_layers(sketch.tangle, lens) key layer.style {
    <path class="stroke {layer.style.name}" d={layer.outline}/>
  }
}
