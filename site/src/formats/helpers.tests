// Path data that several files test with, and ways to read it.
import ../geometry/curve { Steps }
import ../geometry/path { flatten }
import ../geometry/tangle { Tangle }
import ../geometry/true_curve { TrueCurve }
import ./comparison { Comparison }
import ./fitting { Fit }
import ./original { Original }
import ./path_reader { Adjustment }
import ./path_writer
import ./pen { follow }

pub const arch = "M100 300 Q250 0 400 300 Z"

pub const icon =
  "M12 2a10 10 0 1 0 0 20 10 10 0 0 0 0-20zm0 4.5a5.5 5.5 0 1 1 0 11 5.5 5.5 0 0 1 0-11z"

pub const squares = "M100 100 H400 V400 H100 Z M200 200 H300 V300 H200 Z"
pub const sliver = "M0 0 L900 300 L0 900 Z M300 100 L600 200 L600 10 Z"
pub const arch_and_square = "{arch} M240 200 H260 V220 H240 Z"
pub const no_area = "M0 0 C100 33 200 66 300 99 Z"
pub const far_off = "M1000000 0 h400 v300 z"

// Its only probe, the outside's, is beside the lone point.
pub const nothing_clear = "M100 100 H300 Z M80 100 Z"

// Its radius has to grow.
pub const half_disc = "M100 300 A1e-10 1e-10 0 0 1 300 300Z"

// Rectangles with an arc that ends where it starts, though not if the numbers are added as doubles.
pub const box_with_no_arc = "M100.1 100 h200.2 A50 50 0 1 0 300.3 100 V300 H100.1 Z"
pub const small_box_with_no_arc = "M.1 .1 h.2 A1 1 0 1 0 .3 .1 V2.1 H.1Z"

// A browser's floats would join the ends of this disc's arc, and part those of this triangle's.
pub const joined_arc = "M300 100 a100 100 0 1 1 -.00001 0z"
pub const parted_arc = "M10000.1 0 h-10000 A5000 5000 0 1 0 .1 0 V5000 Z"

// It lies on the grid unless it's shifted by `dx`, but the handles of its cubics don't.
pub fn wide_circle(dx: Int = 0) -> Text {
  "M{185 + dx} 60 A225 225 0 1 1 {455 + dx} 420 A225 225 0 1 1 {185 + dx} 60Z"
}

// The triangles share part of an edge, so any rounding may open a sliver between them.
pub fn circle_around_triangles(dx: Int = 0) -> Text {
  first = "M{230 + dx} 150 L{410 + dx} 210 L{230 + dx} 330Z"
  second = "M{290 + dx} 170 L{350 + dx} 190 L{350 + dx} 130Z"
  "{wide_circle(dx: dx)} {first} {second}"
}

const odd_numbers = ["0", "-1", "1e15", "-1e15", "1e-300", "1e-9", "1e-10", ".5", "640", "1", "200"]

pub fn odd_number(pick: u8) -> Str { odd_numbers[pick % odd_numbers.size] }

pub fn fit_of(text: Str) -> Fit { path_reader.read(text).fit }

pub fn read_curves(text: Str) -> List<TrueCurve> { follow(text).curves }

pub fn compared(text: Str, steps: Steps = 16) -> Comparison {
  reading = path_reader.read(text)
  original = Original { text, is_pasted: true, fit: reading.fit }
  Comparison.of(original, Tangle.of(flatten(reading.paths, steps)))
}

pub const unchanged = Adjustment {}
pub const rounded = Adjustment { is_rounded: true }
pub const moved = Adjustment { placement: :moved }
pub const scaled = Adjustment { placement: :scaled }

// The data as it's written from the grid, and what was done to put it there.
pub fn reread(text: Str) -> (Text, Adjustment) {
  reading = path_reader.read(text)
  (path_writer.write(reading.paths), reading.adjustment)
}

// The winding numbers of the regions that it encloses, in sorted order.
pub fn windings(text: Str) -> List<Int> {
  Tangle.of(flatten(path_reader.read(text).paths, 16))
    .enclosed()
    .map(region => region.winding)
    .sorted()
}
