// Reads the commands of SVG path data, such as "M0 0 h10 q5 5 0 10 z".
import ../geometry/ellipse { Arc }
import ../geometry/spot { Spot }
import ./pen { Pen }
import ./scanner { Scanner }
import ./written { Written, WrittenSpot }

// S and T mirror the last control point, but only after a curve of their own kind.
type LastControl = cubic(Spot) | quadratic(Spot) | neither

type Reader {
  scanner: Scanner,
  pen: Pen,
  last_control: LastControl = :neither,
  is_relative: Bool = false,
}

// Returns the pen, which has each subpath's nodes, and the true curves with the line that closes
// each.
pub fn follow(text: Str) -> Pen {
  var reader = Reader { scanner: Scanner(text), pen: Pen() }
  if not text.is_blank() and text.trim()[0] is not 'M' | 'm' { fail reader.scanner.expected("M") }
  while not reader.scanner.is_done() { reader.read_command() }
  reader.pen.lift()
  reader.pen
}

// A command is repeated for as long as numbers follow it, and a repeated move is a line.
fn Reader.read_command(edit self) {
  letter = @scanner.command()
  @is_relative = letter >= 'a'
  kind = if @is_relative { letter - ('a' - 'A') } else { letter }
  @draw(kind)
  while kind != 'Z' and @scanner.is_at_number() {
    @draw(if kind == 'M' { 'L' } else { kind })
  }
}

fn Reader.draw(edit self, kind: u8) {
  (at, last_control) = (copy @pen.at, replace(edit @last_control, :neither))
  here = at.spot()
  match kind {
    'M' => @pen.move_to(@place())
    'L' => @pen.line_to(@place())
    'H' => @pen.line_to(WrittenSpot { x: @coordinate(at.x), y: at.y })
    'V' => @pen.line_to(WrittenSpot { x: at.x, y: @coordinate(at.y) })
    'C' => @draw_cubic(@control())
    'S' => @draw_cubic(if last_control is :cubic(it) { it.toward(here, 2.0) } else { here })
    'Q' => @draw_quadratic(@control())
    'T' => @draw_quadratic(if last_control is :quadratic(it) { it.toward(here, 2.0) } else { here })
    'A' => @draw_arc()
    else => @pen.close()
  }
}

fn Reader.draw_cubic(edit self, first_control: Spot) {
  second_control = @control()
  end = @place()
  @pen.cubic_to(first_control, second_control, end)
  @last_control = :cubic(second_control)
}

fn Reader.draw_quadratic(edit self, control: Spot) {
  end = @place()
  @pen.quadratic_to(control, end)
  @last_control = :quadratic(control)
}

fn Reader.draw_arc(edit self) {
  arc = Arc {
    radius_x: @scanner.number().double,
    radius_y: @scanner.number().double,
    degrees: @scanner.number().double,
    is_large: @scanner.flag(),
    is_clockwise: @scanner.flag(),
  }

  end = @place()
  @pen.arc_to(arc, end)
}

fn Reader.control(edit self) -> Spot {
  spot = @place().spot()
  @pen.note_written_control(spot)
  spot
}

fn Reader.place(edit self) -> WrittenSpot {
  at = copy @pen.at
  WrittenSpot { x: @coordinate(at.x), y: @coordinate(at.y) }
}

fn Reader.coordinate(edit self, current: Written) -> Written {
  number = @scanner.number()
  if @is_relative { current.plus(number) } else { number }
}
