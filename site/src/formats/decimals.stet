// Writes positions as decimals, for the page and for the Flattened export.
import ../geometry/grid { Position, Ticks, ticks_per_unit }

// A coordinate as a decimal, with every digit. It always ends, since a tick is a power of a half.
pub fn exact_decimal(ticks: Ticks) -> Text {
  sign = if ticks < 0 { "-" } else { "" }
  var text = "{sign}{ticks.abs() / ticks_per_unit}", rest = ticks.abs() % ticks_per_unit
  if rest > 0 { text.add(".") }
  while rest > 0 {
    text.add("{rest * 10 / ticks_per_unit}")
    rest = rest * 10 % ticks_per_unit
  }

  text
}

pub fn coordinates(position: Position) -> Text {
  "{exact_decimal(position.x)}, {exact_decimal(position.y)}"
}

expect exact_decimal(0) == "0" and exact_decimal(-ticks_per_unit / 4) == "-0.25"
expect exact_decimal(7 * ticks_per_unit + 1) == "7.00000000023283064365386962890625"

test "a coordinate reads back as the very same double" (ticks: Ticks) {
  expect exact_decimal(ticks).to_float() == F64(ticks) / F64(ticks_per_unit)
}
