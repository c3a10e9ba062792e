// Lemmas about lists, which std doesn't have.

pub proof fn permutation_filter_map<T: Exact, U: Exact>(a: [T], b: [T], f: fn(T) -> U?) {
  require is_permutation(a, b)
  claim is_permutation(a.filter_map(f), b.filter_map(f))

  prove every y in a.filter_map(f) + b.filter_map(f) {
    a.filter_map(f).count_of(y) == b.filter_map(f).count_of(y)
  } by {
    // Each count is a count in a mapped list, and those don't depend on the order.
    filter_map_count(a, f, y)
    filter_map_count(b, f, y)
  }
}

proof fn filter_map_count<T: Exact, U: Exact>(items: [T], f: fn(T) -> U?, y: U) {
  claim items.filter_map(f).count_of(y) == items.map(f).count_of(some(y))
}

pub proof fn filter_map_is<T: Exact, U: Exact>(items: [T], f: fn(T) -> U?, results: [U]) {
  require results.size == items.size, every at, item in items { f(item) == results[at] }
  claim items.filter_map(f) == results

  if items.size > 0 {
    filter_map_is(items[..items.size - 1], f, results[..items.size - 1])
  }
}
