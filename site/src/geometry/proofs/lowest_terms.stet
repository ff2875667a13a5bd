// The proof that a place has only one vertex, so edges that meet there all get the same one.
part of vertex

pub proof fn one_vertex_per_place(a: Vertex, b: Vertex) {
  claim (a.rank() == b.rank()) == (a == b)

  if a.rank() != b.rank() { return }
  ranks_order(a.place(), b.place())
  common = common_measure(a.place(), b.place())

  // `a` is a multiple of nothing but itself, so it's that unit. The same goes for `b`.
  is_own_unit(a, common.unit, common.in_a)
}

// Euclid's algorithm, on two ways to write one place. It finds a third that both are multiples of.
spec fn common_measure(a: Place, b: Place) -> Measure {
  opaque

  require a.x >= 0 and a.y >= 0 and b.x >= 0 and b.y >= 0
  require a.x * b.divisor == b.x * a.divisor and a.y * b.divisor == b.y * a.divisor
  decreases a.divisor + b.divisor
  claim is_multiple(a, result.unit, result.in_a) and is_multiple(b, result.unit, result.in_b)

  if a.divisor == b.divisor { return Measure { unit: a, in_a: 1, in_b: 1 } }
  if a.divisor < b.divisor {
    it = common_measure(a, less(b, a))
    Measure { ..it, in_b: it.in_a + it.in_b }
  } else {
    it = common_measure(less(a, b), b)
    Measure { ..it, in_a: it.in_a + it.in_b }
  }
}

spec data Measure { unit: Place, in_a: Int, in_b: Int }

spec fn less(a: Place, b: Place) -> Place {
  require a.x >= 0 and a.y >= 0 and b.x >= 0 and b.y >= 0 and a.divisor > b.divisor
  require a.x * b.divisor == b.x * a.divisor and a.y * b.divisor == b.y * a.divisor
  claim result.x >= 0 and result.y >= 0

  Place { x: a.x - b.x, y: a.y - b.y, divisor: a.divisor - b.divisor }
}

spec fn is_multiple(place: Place, unit: Place, times: Int) -> Bool {
  place.x == times * unit.x and place.y == times * unit.y and place.divisor == times * unit.divisor
}

proof fn multiple_has_same_rank(place: Place, unit: Place, times: Int) {
  require is_multiple(place, unit, times)
  claim place.rank() == unit.rank()

  ranks_order(place, unit)
}

proof fn is_own_unit(vertex: Vertex, unit: Place, times: Int) {
  require is_multiple(vertex.place(), unit, times)
  claim vertex.place() == unit

  prove vertex.x % times == 0 and vertex.y % times == 0 and vertex.divisor % times == 0
}

proof fn gcd_leaves_lowest_terms(x: Numerator, y: Numerator, divisor: Divisor) {
  spec common = x.gcd(y).gcd(divisor)
  claim x % common == 0 and y % common == 0 and divisor % common == 0
  claim is_in_lowest_terms(x / common, y / common, divisor / common)

  prove every d in 2..=divisor / common {
    x / common % d != 0 or y / common % d != 0 or divisor / common % d != 0
  } by {
    divides_together(common, d, x)
    divides_together(common, d, y)
    divides_together(common, d, divisor)
  }
}

proof fn divides_together(a: Int, b: Int, c: Int) {
  require a > 0 and b > 0 and c >= 0 and c % a == 0 and c / a % b == 0
  claim c % (a * b) == 0
}
