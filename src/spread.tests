expect most_machines([3, 4], 1) == 7
expect most_machines([3, 4], 2) == 3
expect most_machines([100, 0], 2) == 0
expect most_machines([1, 1, 1], 2) == 1
expect most_machines([2, 2, 2], 2) == 3  // Fixed pairs of sockets would give only 2.
expect most_machines([9, 9], 3) == 0
expect most_machines([], 1) == 0
expect most_machines([4_294_967_295, 4_294_967_295, 4_294_967_295, 1], 4) == 1

// Tries every set of sockets for each machine in turn. A set is a bit mask, and they're tried in
// rising order so that no placement is visited twice.
fn by_search(slots: [u32], span: Int, first_set: Int = 1) -> Int {
  var best = 0
  for set in first_set..(1 << slots.size) {
    chosen = List.filled_by(slots.size, at => at).filter(at => ((set >> at) & 1) == 1)
    if chosen.size != span or chosen.any(at => slots[at] == 0) { continue }
    var left = copy slots
    for at in chosen { left[at] -= 1 }
    best = max(best, 1 + by_search(left, span, set))
  }

  best
}

test "agrees with a search of all placements on every small four-socket host" {
  for code in 0..256 {
    slots = List.filled_by(4, at => u32((code >> (2 * at)) & 3))
    for span in 1..=5 { expect most_machines(slots, span) == by_search(slots, span) }
  }
}
