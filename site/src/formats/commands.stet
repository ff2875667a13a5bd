// Reads the commands of SVG path data, such as "M0 0 h10 q5 5 0 10 z", one at a time.
import ../geometry/ellipse { Arc }
import ../geometry/spot { Spot }
import ./scanner { Scanner }
import ./written { Written, WrittenSpot }

// Its coordinates are absolute, however they were written.
pub type Command =
  | move(end: Spot)
  | line(end: Spot)
  | cubic(first: Control, second: Spot, end: Spot)
  | quadratic(control: Control, end: Spot)
  | arc(WrittenArc)
  | close

// A curve's first control point, which an S or a T doesn't write.
pub data Control { spot: Spot, is_written: Bool }

// Its ends keep all their digits, since those decide whether it's a whole circle or nothing.
pub data WrittenArc { arc: Arc, from: WrittenSpot, to: WrittenSpot }

// S and T mirror the last control point, but only after a curve of their own kind.
type LastControl = cubic(Spot) | quadratic(Spot) | neither

pub type CommandReader {
  scanner: Scanner,
  letter: u8 = 'Z',  // The latest command's, as a capital.
  is_relative: Bool = false,
  at: WrittenSpot = WrittenSpot {},
  start: WrittenSpot = WrittenSpot {},  // Where the subpath began.
  last_control: LastControl = :neither,
}

pub fn CommandReader.new(text: Str) -> CommandReader {
  scanner = Scanner(text)
  if not text.is_blank() and text.trim()[0] is not 'M' | 'm' { fail scanner.expected("M") }
  CommandReader { scanner }
}

// A command is repeated for as long as numbers follow it, and a repeated move is a line.
pub fn CommandReader.next(edit self) -> Command? {
  if @scanner.is_done() { return none }
  if @letter == 'Z' or not @scanner.is_at_number() {
    letter = @scanner.command()
    @is_relative = letter >= 'a'
    @letter = if @is_relative { letter - ('a' - 'A') } else { letter }
  } else if @letter == 'M' {
    @letter = 'L'
  }

  @read_command()
}

fn CommandReader.read_command(edit self) -> Command {
  last = replace(edit @last_control, :neither)
  match @letter {
    'M' => {
      end = @read_end()
      @start = @at
      :move(end)
    }
    'L' => :line(@read_end())
    'H' => {
      @at.x = @absolute(@scanner.number(), @at.x)
      :line(@at.spot())
    }
    'V' => {
      @at.y = @absolute(@scanner.number(), @at.y)
      :line(@at.spot())
    }
    'C' => @read_cubic(@read_control())
    'S' => @read_cubic(@mirrored(if last is :cubic(spot) { spot } else { none }))
    'Q' => @read_quadratic(@read_control())
    'T' => @read_quadratic(@mirrored(if last is :quadratic(spot) { spot } else { none }))
    'A' => @read_arc()
    else => {
      @at = @start
      :close
    }
  }
}

fn CommandReader.read_cubic(edit self, first: Control) -> Command {
  second = @read_spot().spot()
  @last_control = :cubic(second)
  :cubic(first, second, @read_end())
}

fn CommandReader.read_quadratic(edit self, control: Control) -> Command {
  @last_control = :quadratic(control.spot)
  :quadratic(control, @read_end())
}

fn CommandReader.read_arc(edit self) -> Command {
  arc = Arc {
    radius_x: @scanner.number().double,
    radius_y: @scanner.number().double,
    degrees: @scanner.number().double,
    is_large: @scanner.flag(),
    is_clockwise: @scanner.flag(),
  }

  to = @read_spot()
  :arc(WrittenArc { arc, from: replace(edit @at, to), to })
}

fn CommandReader.read_control(edit self) -> Control {
  Control { spot: @read_spot().spot(), is_written: true }
}

// With nothing to mirror, it's where the curve starts.
fn CommandReader.mirrored(self, last: Spot?) -> Control {
  here = @at.spot()
  Control { spot: last?.toward(here, 2.0) else here, is_written: false }
}

// The next command starts from there.
fn CommandReader.read_end(edit self) -> Spot {
  @at = @read_spot()
  @at.spot()
}

fn CommandReader.read_spot(edit self) -> WrittenSpot {
  WrittenSpot { x: @absolute(@scanner.number(), @at.x), y: @absolute(@scanner.number(), @at.y) }
}

fn CommandReader.absolute(self, take number: Written, current: Written) -> Written {
  if @is_relative { current.plus(number) } else { number }
}
