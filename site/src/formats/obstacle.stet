// Every reason why a browser couldn't draw an original that this page can read.
import ./commands { Command, WrittenArc }
import ./original { Original }

pub table Obstacle | reason: Str {
  too_far          | "The data lies too far off for a browser’s floats to place it."
  misspelled       | "The data has a stray comma or decimal point, where a browser would stop reading."
  joined_ends      | "An arc’s ends are one point in a browser’s floats, though they’re two as written."
  parted_ends      | "An arc’s ends are two points in a browser’s floats, though they’re one as written."
}

const furthest = 100000.0

// Of several, this gives the first that it looks for. The commands are the original's.
pub fn Obstacle.of(original: Original, commands: [Command]) -> Obstacle? {
  if max(original.fit.dx.abs(), original.fit.dy.abs()) > furthest { return :too_far }
  if is_misspelled(original.text) { return :misspelled }
  for command in commands {
    if command is :arc(written) and obstacle_in(written) is some(obstacle) { return obstacle }
  }

  none
}

// Whether a browser would stop reading where this page reads on. That's at a comma that follows no
// number, or a decimal point that has no digit after it.
fn is_misspelled(text: Str) -> Bool {
  var previous: u8 = ' '
  for i, byte in text.bytes {
    if byte == ',' and not previous.is_digit() { return true }
    if byte == '.' and text.bytes.get(i + 1) is not some('0'..='9') { return true }
    if byte != ' ' { previous = byte }
  }

  false
}

// If a browser's floats join or part the ends of a large arc, a whole circle goes or comes.
fn obstacle_in(written: WrittenArc) -> Obstacle? {
  if not written.arc.is_large { return none }
  is_point = written.from.is_same_point(written.to)
  if is_point == written.from.is_same_in_floats(written.to) { return none }
  if is_point { :parted_ends } else { :joined_ends }
}
