// Follows SVG's drawing commands, and turns each into cubic curves in floats. It keeps their true
// curves too.
import math { pi }
import ../geometry/bounds { BoxSide }
import ../geometry/ellipse { Arc, Sweep }
import ../geometry/spot { Segment, Spot }
import ../geometry/true_curve { TrueCurve }
import ./scanner { BadPathData }
import ./written { WrittenSpot }

// A node that hasn't been put on the grid yet.
pub data LooseNode { at: Spot, before: Spot, after: Spot }

// What a browser's floats do to the ends of a large arc. Either way, a circle comes or goes.
pub type FloatSlip = joins_ends | parts_ends

pub type Pen {
  pub readonly strokes: List<List<LooseNode>> = [],
  pub readonly curves: List<TrueCurve> = [],
  pub readonly has_arc_or_quadratic: Bool = false,
  pub readonly float_slip: FloatSlip? = none,
  pub readonly at: WrittenSpot = WrittenSpot {},
  start: WrittenSpot = WrittenSpot {},
  is_down: Bool = false,
  written_controls: List<Spot> = [],
}

pub fn Pen.new() -> Pen { Pen {} }

pub fn Pen.note_written_control(edit self, spot: Spot) { @written_controls.push(spot) }

// Spots that reach just as far as the outline and the written points do, toward every side.
pub fn Pen.extent(self) -> List<Spot> {
  peaks = @curves.flat_map(curve => BoxSide.all.filter_map(side => curve.at(try curve.peak(side))))
  @strokes.flat_map(stroke => stroke.map(node => node.at)) + @written_controls + peaks
}

pub fn Pen.move_to(edit self, spot: WrittenSpot) {
  @lift()
  (@at, @start) = (spot, spot)
}

// A subpath that's left open is closed, as it is when it's filled.
pub fn Pen.lift(edit self) {
  if @is_down { @close() }
}

pub fn Pen.close(edit self) {
  @curves.push(:line(Segment { from: @at.spot(), to: @start.spot() }))
  (@at, @is_down) = (@start, false)
}

pub fn Pen.line_to(edit self, end: WrittenSpot) { @cubic_to(@at.spot(), end.spot(), end) }

pub fn Pen.cubic_to(edit self, first_control: Spot, second_control: Spot, end: WrittenSpot) {
  (from, to) = (@at.spot(), end.spot())
  @curves.push(
    if first_control == from and second_control == to {
      :line(Segment { from, to })
    } else {
      :cubic(from, first_control, second_control, to)
    }
  )

  @add_node(first_control, second_control, to)
  @at = end
}

fn Pen.add_node(edit self, first_control: Spot, second_control: Spot, end: Spot) {
  if not @is_down {
    start = @start.spot()
    @strokes.push([LooseNode { at: start, before: start, after: start }])
  }

  edit stroke = @strokes[@strokes.size - 1]
  stroke[stroke.size - 1].after = first_control
  stroke.push(LooseNode { at: end, before: second_control, after: end })
  @is_down = true
}

pub fn Pen.quadratic_to(edit self, control: Spot, end: WrittenSpot) {
  @cubic_to(@at.spot().toward(control, 2.0 / 3.0), end.spot().toward(control, 2.0 / 3.0), end)
  @has_arc_or_quadratic = true
}

// SVG leaves out an arc that ends where it starts.
pub fn Pen.arc_to(edit self, arc: Arc, end: WrittenSpot) {
  is_point = @at.is_same_point(end)
  if arc.is_large and is_point != @at.is_same_in_floats(end) and @float_slip is none {
    @float_slip = if is_point { :parts_ends } else { :joins_ends }
  }

  if is_point {
    @at = end
    return
  }

  if arc.radius_x == 0.0 or arc.radius_y == 0.0 { return @line_to(end) }

  sweep = Sweep.of(arc, @at.spot(), end.spot(), @at.step_to(end)) else fail BadPathData {
    message: "An arc’s radius is too small for this page’s floats to enlarge it as SVG says.",
    is_undrawable: true,
  }

  @curves.push(:arc(sweep))
  @add_cubics(sweep)
  (@at, @has_arc_or_quadratic) = (end, true)
}

// Each quarter turn or less of an arc becomes one cubic.
fn Pen.add_cubics(edit self, sweep: Sweep) {
  (ellipse, first_angle) = (sweep.ellipse, sweep.first_angle)
  parts = (sweep.angle.abs() / (pi / 2.0) - 0.001).ceil().to_int_clamped(1, 4)
  step = sweep.angle / F64(parts)
  handle = 4.0 / 3.0 * (step / 4.0).tan()
  var at = sweep.from
  for part in 0..parts {
    (from, to) = (first_angle + step * F64(part), first_angle + step * F64(part + 1))
    reached = if part + 1 == parts {
      sweep.to
    } else {
      ellipse.shift(at, to.cos() - from.cos(), to.sin() - from.sin())
    }

    first_control = ellipse.shift(at, -handle * from.sin(), handle * from.cos())
    @add_node(first_control, ellipse.shift(reached, handle * to.sin(), -handle * to.cos()), reached)
    at = reached
  }
}
