// Facts about sums and counts, which the proofs of several modules use.

pub proof fn sum_of_lists<T: Exact, U: Exact>(
  items: [T],
  list_of: fn(T) -> [U],
  amount_of: fn(U) -> Int,
) {
  claim items.flat_map(list_of).sum(amount_of) == items.sum(item => list_of(item).sum(amount_of))
}

// Two lists have the same sum if they have the same amount at each position.
pub proof fn sum_in_step<T: Exact, U: Exact>(
  a: [T],
  b: [U],
  of_a: fn(T) -> Int,
  of_b: fn(U) -> Int,
) {
  require a.size == b.size, every at in 0..a.size { of_a(a[at]) == of_b(b[at]) }
  claim a.sum(of_a) == b.sum(of_b)

  if a.size > 0 { sum_in_step(a[..a.size - 1], b[..b.size - 1], of_a, of_b) }
}

// If `positions` has each chosen item once, then counting by those is counting the chosen items.
pub proof fn count_by_positions<T: Exact>(
  positions: [Size],
  items: [T],
  is_chosen: fn(T) -> Bool,
  counts: fn(T) -> Bool,
) {
  require every at in positions { at < items.size }
  require every at, item in items { positions.count_of(at) == Int(is_chosen(item)) }
  claim positions.count(at => counts(items[at]))
    == items.count(item => is_chosen(item) and counts(item))

  decreases items.size

  if items.size > 0 {
    last = items.size - 1
    others = positions.filter(at => at != last)
    count_by_positions(others, items[..last], is_chosen, counts)
    count_without(positions, last, at => at < items.size and counts(items[at]))
    prove others.count(at => counts(items[at])) == others.count(at => counts(items[..last][at]))
  }
}

proof fn count_without(positions: [Size], one: Int, counts: fn(Size) -> Bool) {
  claim positions.count(counts)
    == positions.filter(at => at != one).count(counts)
      + positions.count(at => at == one and counts(at))
}
