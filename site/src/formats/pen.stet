// Follows SVG's drawing commands in floats, and turns each into cubic curves. It keeps their true
// curves too.
import math { pi }
import ../geometry/ellipse { Arc, Sweep }
import ../geometry/spot { Segment, Spot }
import ../geometry/true_curve { TrueCurve }

// A node that hasn't been put on the grid yet.
pub data LooseNode { at: Spot, before: Spot, after: Spot }

pub type Pen {
  pub readonly strokes: List<List<LooseNode>> = [],
  pub readonly curves: List<TrueCurve> = [],
  pub readonly at: Spot = Spot { x: 0.0, y: 0.0 },
  start: Spot = Spot { x: 0.0, y: 0.0 },
  is_down: Bool = false,
}

pub fn Pen.new() -> Pen { Pen {} }

pub fn Pen.move_to(edit self, spot: Spot) {
  @lift()
  (@at, @start) = (spot, spot)
}

// A subpath that's left open is closed, as it is when it's filled.
pub fn Pen.lift(edit self) {
  if @is_down { @close() }
}

pub fn Pen.close(edit self) {
  @curves.push(:line(Segment { from: @at, to: @start }))
  (@at, @is_down) = (@start, false)
}

pub fn Pen.line_to(edit self, end: Spot) { @cubic_to(copy @at, end, end) }

pub fn Pen.cubic_to(edit self, first_control: Spot, second_control: Spot, end: Spot) {
  @curves.push(
    if first_control == @at and second_control == end {
      :line(Segment { from: @at, to: end })
    } else {
      :cubic(@at, first_control, second_control, end)
    }
  )

  @add_node(first_control, second_control, end)
}

fn Pen.add_node(edit self, first_control: Spot, second_control: Spot, end: Spot) {
  if not @is_down {
    @strokes.push([LooseNode { at: @at, before: @at, after: @at }])
  }

  edit stroke = @strokes[@strokes.size - 1]
  stroke[stroke.size - 1].after = first_control
  stroke.push(LooseNode { at: end, before: second_control, after: end })
  (@at, @is_down) = (end, true)
}

pub fn Pen.quadratic_to(edit self, control: Spot, end: Spot) {
  @cubic_to(@at.toward(control, 2.0 / 3.0), end.toward(control, 2.0 / 3.0), end)
}

// Each quarter turn or less of an arc becomes one cubic.
pub fn Pen.arc_to(edit self, arc: Arc, end: Spot) {
  if end == @at { return }
  least_radius = min(arc.radius_x.abs(), arc.radius_y.abs())
  if least_radius == 0.0 { return @line_to(end) }

  placed = Sweep.of(arc, @at, end)

  // Ends that differ only in a float's last digits are one point, which SVG draws no circle
  // through.
  is_point = @at.distance_to(end) < 1.0e-13 * (1.0 + end.x.abs() + end.y.abs())
  @curves.push(if is_point { :line(Segment { from: @at, to: end }) } else { :arc(placed) })
  if least_radius < 1.0e-9 { return @add_node(copy @at, end, end) }

  (ellipse, first_angle, sweep) = (placed.ellipse, placed.first_angle, placed.angle)
  parts = (sweep.abs() / (pi / 2.0) - 0.001).ceil().to_int_clamped(1, 4)
  step = sweep / F64(parts)
  handle = 4.0 / 3.0 * (step / 4.0).tan()
  for part in 0..parts {
    (from, to) = (first_angle + step * F64(part), first_angle + step * F64(part + 1))
    reached = if part + 1 == parts {
      end
    } else {
      ellipse.shift(@at, to.cos() - from.cos(), to.sin() - from.sin())
    }

    first_control = ellipse.shift(@at, -handle * from.sin(), handle * from.cos())
    @add_node(first_control, ellipse.shift(reached, handle * to.sin(), -handle * to.cos()), reached)
  }
}
