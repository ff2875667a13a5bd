// Lemmas about sums over lists, for the proofs in laws.stet.

pub proof fn sum_of_parts<T: Exact, U: Exact>(
  items: [T],
  parts: fn(T) -> List<U>,
  f: fn(U) -> Int,
) {
  claim items.flat_map(parts).sum(f) == items.sum(item => parts(item).sum(f))
}

pub proof fn opposites<T: Exact>(a: [T], b: [T], f: fn(T) -> Int) {
  require a.size == b.size
  require every i in 0..a.size { f(a[i]) == -f(b[i]) }
  claim a.sum(f) == -b.sum(f)

  if a.size > 0 { opposites(a[1..], b[1..], f) }
}

pub proof fn mirrored_opposites<T: Exact>(a: [T], b: [T], f: fn(T) -> Int) {
  require a.size == b.size
  require every i in 0..a.size { f(a[i]) == -f(b[b.size - 1 - i]) }
  claim a.sum(f) == -b.sum(f)

  if a.size > 0 { mirrored_opposites(a[1..], b[..b.size - 1], f) }
}
