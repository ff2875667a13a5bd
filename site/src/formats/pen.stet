// Follows SVG's drawing commands, and turns each into cubic curves in floats. It keeps their true
// curves too.
import math { pi }
import ../geometry/ellipse { Sweep }
import ../geometry/spot { Segment, Spot }
import ../geometry/true_curve { TrueCurve }
import ./commands { Command, CommandReader, WrittenArc }
import ./scanner { BadPathData }
import ./written { goes_nowhere }

// A node that hasn't been put on the grid yet.
pub data LooseNode { at: Spot, before: Spot, after: Spot }

pub fn spots_in(strokes: [List<LooseNode>]) -> List<Spot> {
  strokes.flat_map(stroke => stroke.flat_map(node => [node.at, node.before, node.after]))
}

// What path data says and what it draws, in its own coordinates.
pub data Figure {
  commands: List<Command>,
  strokes: List<List<LooseNode>>,  // The nodes of each subpath that has a line or a curve.
  curves: List<TrueCurve>,         // These include the line that closes each subpath.
}

// Each command is drawn as it's read, so a failure is about the first thing that's wrong.
pub fn follow(text: Str) -> Figure {
  var reader = CommandReader(text), pen = Pen {}, commands = List<Command>()
  while reader.next() is some(command) {
    pen.draw(command)
    commands.push(command)
  }

  pen.lift()
  Figure { commands, strokes: take pen.strokes, curves: take pen.curves }
}

type Pen {
  strokes: List<List<LooseNode>> = [],
  curves: List<TrueCurve> = [],
  at: Spot = Spot { x: 0.0, y: 0.0 },
  start: Spot = Spot { x: 0.0, y: 0.0 },
  is_down: Bool = false,
}

fn Pen.draw(edit self, command: Command) {
  match command {
    :move(end) => @move_to(end)
    :line(end) => @line_to(end)
    :cubic(first, second, end) => @cubic_to(first.spot, second, end)
    :quadratic(control, end) => @quadratic_to(control.spot, end)
    :arc(given) => @draw_arc(given)
    :close => @close()
  }
}

fn Pen.move_to(edit self, spot: Spot) {
  @lift()
  (@at, @start) = (spot, spot)
}

// A subpath that's left open is closed, as it is when it's filled.
fn Pen.lift(edit self) {
  if @is_down { @close() }
}

fn Pen.close(edit self) {
  @curves.push(:line(Segment { from: @at, to: @start }))
  (@at, @is_down) = (@start, false)
}

fn Pen.line_to(edit self, end: Spot) { @cubic_to(@at, end, end) }

fn Pen.cubic_to(edit self, first_control: Spot, second_control: Spot, end: Spot) {
  @curves.push(
    if first_control == @at and second_control == end {
      :line(Segment { from: @at, to: end })
    } else {
      :cubic(@at, first_control, second_control, end)
    }
  )

  @add_node(first_control, second_control, end)
  @at = end
}

fn Pen.add_node(edit self, first_control: Spot, second_control: Spot, end: Spot) {
  if not @is_down {
    @strokes.push([LooseNode { at: @start, before: @start, after: @start }])
  }

  edit stroke = @strokes[@strokes.size - 1]
  stroke[stroke.size - 1].after = first_control
  stroke.push(LooseNode { at: end, before: second_control, after: end })
  @is_down = true
}

fn Pen.quadratic_to(edit self, control: Spot, end: Spot) {
  @cubic_to(@at.toward(control, 2.0 / 3.0), end.toward(control, 2.0 / 3.0), end)
}

// SVG leaves out an arc that ends where it starts.
fn Pen.draw_arc(edit self, given: WrittenArc) {
  (arc, end, step) = (given.arc, given.to.spot(), given.from.step_to(given.to))
  if goes_nowhere(step) {
    @at = end
    return
  }

  if arc.radius_x == 0.0 or arc.radius_y == 0.0 { return @line_to(end) }

  sweep = Sweep.of(arc, @at, end, step) else fail BadPathData {
    message: "An arc’s radius is too small for this page’s floats to enlarge it as SVG says.",
    is_undrawable: true,
  }

  @curves.push(:arc(sweep))
  @add_cubics(sweep)
  @at = end
}

// Each quarter turn or less of an arc becomes one cubic.
fn Pen.add_cubics(edit self, sweep: Sweep) {
  (ellipse, first_angle) = (sweep.ellipse, sweep.first_angle)
  parts = (sweep.angle.abs() / (pi / 2.0) - 0.001).ceil().to_int_clamped(1, 4)
  step = sweep.angle / F64(parts)
  handle = 4.0 / 3.0 * (step / 4.0).tan()
  var at = sweep.from
  for part in 0..parts {
    (from, to) = (first_angle + step * F64(part), first_angle + step * F64(part + 1))
    reached = if part + 1 == parts {
      sweep.to
    } else {
      ellipse.shift(at, to.cos() - from.cos(), to.sin() - from.sin())
    }

    first_control = ellipse.shift(at, -handle * from.sin(), handle * from.cos())
    @add_node(first_control, ellipse.shift(reached, handle * to.sin(), -handle * to.cos()), reached)
    at = reached
  }
}
