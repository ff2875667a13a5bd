// Lemmas about sums over lists, for the proofs about winding numbers.

pub proof fn sum_of_parts<T: Exact, U: Exact>(
  items: [T],
  parts: fn(T) -> List<U>,
  f: fn(U) -> Int,
) {
  claim items.flat_map(parts).sum(f) == items.sum(item => parts(item).sum(f))
}

pub proof fn mirrored_opposites<T: Exact>(a: [T], b: [T], f: fn(T) -> Int) {
  require a.size == b.size
  require every i in 0..a.size { f(a[i]) == -f(b[b.size - 1 - i]) }
  claim a.sum(f) == -b.sum(f)

  if a.size > 0 { mirrored_opposites(a[1..], b[..b.size - 1], f) }
}

// A sum of rises, each of which starts where the one before it ended, is the rise from end to end.
pub proof fn telescopes<T: Exact>(
  items: [T],
  start: fn(T) -> Int,
  end: fn(T) -> Int,
  f: fn(T) -> Int,
) {
  require items.size > 0
  require every item in items { f(item) == end(item) - start(item) }
  require every i in 1..items.size { start(items[i]) == end(items[i - 1]) }
  claim items.sum(f) == end(items[items.size - 1]) - start(items[0])

  if items.size > 1 { telescopes(items[..items.size - 1], start, end, f) }
}
