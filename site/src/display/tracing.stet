// A tangle's regions and borders as SVG path data. It's written once, and shared by every picture.
import ../geometry/faces { Face }
import ../geometry/tangle { Tangle }
import ../geometry/vertex { Vertex }
import ./lens { Lens, Paint, Stroke }

// Each list is in the same order as the tangle's.
pub data Tracing { regions: List<Text>, borders: List<Text> }

pub fn Tracing.of(tangle: Tangle) -> Tracing {
  Tracing {
    regions: tangle.regions.map(region => trace_face(region.face)),
    borders: tangle.borders.map(it => "M{pair(it.piece.start)}L{pair(it.piece.end)}"),
  }
}

fn trace_face(face: Face) -> Text {
  face.rings.map(ring => "M{ring.sides.map(side => pair(side.from)).join("L")}Z").join("")
}

fn pair(vertex: Vertex) -> Text {
  if vertex.grid_point() is some(point) { return "{point.x},{point.y}" }
  "{vertex.rough_x().to_fixed(3)},{vertex.rough_y().to_fixed(3)}"
}

// All that has the same look is drawn as one element, so thousands of regions take only a few.
pub data Layer<T> { style: T, outline: Text }

pub fn Tracing.paint_layers(self, tangle: Tangle, lens: Lens) -> List<Layer<Paint>> {
  var layers = Paint.all.map(style => Layer { style, outline: "" })
  for i, region in tangle.regions {
    if not region.is_outside() {
      layers[Int(lens.paint(region.winding))].outline.add(@regions[i])
    }
  }

  layers.filter(layer => not layer.outline.is_empty())
}

pub fn Tracing.stroke_layers(self, tangle: Tangle, lens: Lens) -> List<Layer<Stroke>> {
  var layers = Stroke.all.map(style => Layer { style, outline: "" })
  for i, border in tangle.borders { layers[Int(lens.stroke(border))].outline.add(@borders[i]) }
  layers.filter(layer => not layer.outline.is_empty())
}
