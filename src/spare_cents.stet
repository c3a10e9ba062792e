// Queues the members for the cents that are left when every share has been rounded down.

// The tie rule. Members are listed by number, so the lower position is the lower member number.
pub spec fn is_ahead(remainders: [Int], a: Int, b: Int) -> Bool {
  0 <= a < remainders.size
    and 0 <= b < remainders.size
    and (remainders[a] > remainders[b] or (remainders[a] == remainders[b] and a < b))
}

// Returns each member's place in the queue, counting from 0.
pub fn places(remainders: [Int]) -> List<Int> {
  claim result.size == remainders.size
  claim every place in result { 0 <= place < remainders.size }
  claim every a in 0..result.size {
    every b in 0..result.size { (result[a] < result[b]) == is_ahead(remainders, a, b) }
  }

  // However many cents there are, the front of the queue has one member for each.
  claim every cents in 0..=result.size { result.count(place => place < cents) == cents }

  size = remainders.size
  var queue = List.filled_by(size, at => at)
  queue.sort_with(
    (a, b) => remainders[a] > remainders[b] or (remainders[a] == remainders[b] and a < b)
  )

  var found = List.filled(size, size)
  for place, at in queue {
    invariant every later in place..size { found[queue[later]] == size }
    invariant every cents in 0..=size { found.count(each => each < cents) == min(cents, place) }

    found[at] = place
  }

  found
}

test "the largest remainder is first" { expect places([1, 7, 0, 3]) == [2, 0, 3, 1] }
test "equal remainders keep the members' order" { expect places([2, 5, 2, 5]) == [2, 0, 3, 1] }
test "there may be nobody to queue" { expect places([]).is_empty() }
