// Coordinates as path data writes them. They're added up in decimal, since an arc is a whole circle
// if its ends differ at all, and in floats 100.1 + 200.2 isn't 300.3.
import big
import ../geometry/spot { Spot }

// Digits past this are dropped, so that no exponent can make a sum slow. A double ends about here.
const last_place = -320

// It's `digits` times ten to the `exponent`, and `double` is the nearest to that. `float` is what a
// browser has for it, after rounding each number and each sum to 32 bits.
pub type Written { digits: big.Integer, exponent: Int, pub readonly double: F64, float: F32 }

pub fn Written.zero() -> Written {
  Written { digits: big.Integer.from_int(0), exponent: 0, double: 0.0, float: 0.0 }
}

// Returns none if it isn't a number that a double can hold.
pub fn Written.read(text: Str) -> Written? {
  double = try text.to_float()
  (mantissa, power) = text.cut(if text.has('E') { 'E' } else { 'e' })
  if not mantissa.bytes.any(byte => byte is '1'..='9') { return Written.zero() }

  // Only 0 reads as 0, since a radius of 0 makes a line, and any other makes an arc.
  least = F64.from_decimal(1, last_place + 1)
  if double.abs() < least {
    return Written { ..Written.zero(), double: least.copysign(double) }
  }

  (whole, fraction) = mantissa.cut('.')
  digits = "{whole}{fraction else ""}"
  exponent = (try (power else "0").to_int()) - (fraction?.size else 0)
  dropped = max(last_place - exponent, 0)
  kept = digits[..digits.size - dropped]
  Written {
    digits: try big.Integer.parse_decimal(kept, max_digits: kept.size),
    exponent: exponent + dropped,
    double,
    float: text.to_f32() else F32.infinity().copysign(F32(double)),
  }
}

pub fn Written.plus(self, other: Written) -> Written {
  exponent = min(@exponent, other.exponent)
  digits = @digits_at(exponent).add(other.digits_at(exponent))
  double = "{digits}e{exponent}".to_float() else panic("a sum is too large for a double")
  Written { digits, exponent, double, float: @float + other.float }
}

fn Written.negated(self) -> Written {
  Written { digits: @digits.neg(), exponent: @exponent, double: -@double, float: -@float }
}

fn Written.digits_at(self, exponent: Int) -> big.Integer {
  @digits.mul(big.Integer.from_int(10).pow(@exponent - exponent))
}

pub data WrittenSpot { x: Written = Written.zero(), y: Written = Written.zero() }

pub fn WrittenSpot.spot(self) -> Spot { Spot { x: @x.double, y: @y.double } }

// This keeps its digits, however near the two are.
pub fn WrittenSpot.step_to(self, other: WrittenSpot) -> Spot {
  Spot { x: other.x.plus(@x.negated()).double, y: other.y.plus(@y.negated()).double }
}

// The leeway is for the digits that were dropped.
pub fn goes_nowhere(step: Spot) -> Bool { step.x.hypot(step.y) < 1.0e-300 }

pub fn WrittenSpot.is_same_point(self, other: WrittenSpot) -> Bool { goes_nowhere(@step_to(other)) }

pub fn WrittenSpot.is_same_in_floats(self, other: WrittenSpot) -> Bool {
  @x.float == other.x.float and @y.float == other.y.float
}
