// Reads the letters and numbers of SVG path data, which may be packed as tightly as "M1-2.5.5.5".
import ./written { Written }

// Data that's undrawable is spelled rightly, so a link that has it isn't damaged.
pub data BadPathData { message: Text, is_undrawable: Bool = false }

const separators = ascii_set(" ,\t\r\n")
const digits = ascii_set("0123456789")

// Past this, sums of coordinates could overflow, and no real drawing comes near it.
const largest_number = 1.0e15

pub type Scanner { text: Str, at: Size }

pub fn Scanner.new(text: Str) -> Scanner { Scanner { text, at: text.bytes.skip(0, separators) } }

pub fn Scanner.is_done(self) -> Bool { @at >= @text.size }

pub fn Scanner.is_at_number(self) -> Bool { @byte_at(@at) is '0'..='9' | '+' | '-' | '.' }

pub fn Scanner.command(edit self) -> u8 {
  letter = @byte_at(@at)
  if not "MmLlHhVvCcSsQqTtAaZz".bytes.has(letter) { fail @expected("a command") }
  @move_to(@at + 1)
  letter
}

pub fn Scanner.number(edit self) -> Written {
  var end = @after_digits(@after_sign(@at))
  if @byte_at(end) == '.' { end = @after_digits(end + 1) }
  if @byte_at(end) is 'e' | 'E' { end = @after_digits(@after_sign(end + 1)) }
  number = Written.read(@text[@at..end]) else fail @expected("a number")
  if not (number.double.abs() <= largest_number) { fail @expected("a smaller number") }
  @move_to(end)
  number
}

// An arc's flags are single digits, which need nothing between them.
pub fn Scanner.flag(edit self) -> Bool {
  digit = @byte_at(@at)
  if digit is not '0' | '1' { fail @expected("0 or 1") }
  @move_to(@at + 1)
  digit == '1'
}

pub fn Scanner.expected(self, what: Str) -> BadPathData {
  place = if @is_done() { "at the end" } else { "at “{@text[@at..].first_bytes(12).trim()}”" }
  BadPathData { message: "Expected {what} {place}." }
}

// This is zero past the end, where it matches nothing.
fn Scanner.byte_at(self, at: Int) -> u8 {
  if at < @text.size { @text[at] } else { 0 }
}

fn Scanner.after_sign(self, at: Size) -> Size {
  if @byte_at(at) is '+' | '-' { at + 1 } else { at }
}

fn Scanner.after_digits(self, at: Size) -> Size { @text.bytes.skip(at, digits) }
fn Scanner.move_to(edit self, at: Size) { @at = @text.bytes.skip(at, separators) }
