// Counts machines that are made of equal parts, each of which needs a socket to itself.

pub type Span = Int where 1 <= it <= 4_294_967_295

// Whether there is space for all the parts of `count` machines, if socket i has space for
// `slots[i]` parts. A socket can hold at most one part of each machine, so any slots beyond `count`
// are no use.
pub spec fn has_space(slots: [u32], span: Int, count: Int) -> Bool {
  slots.sum(space => min(Int(space), count)) >= count * span
}

// Returns how many machines of `span` parts fit. If a count doesn't fit, the slots that it could
// use give a smaller upper bound, and the search goes on from there.
pub fn most_machines(slots: [u32], span: Span) -> Int {
  claim result >= 0
  claim every n: Int {
    if n >= 0 { has_space(slots, span, n) == (n <= result) }
  }

  var count = slots.sum(space => Int(space)) / span

  loop {
    invariant every n: Int {
      if n >= 0 and has_space(slots, span, n) { n <= count }
    }

    decreases count

    supported = slots.sum(space => min(Int(space), count)) / span
    if supported >= count {
      prove every n in 0..=count { has_space(slots, span, n) } by {
        fewer_fit(slots, span, n, count)
      }

      return count
    }

    count = supported
  }
}

proof fn fewer_fit(slots: [u32], span: Int, fewer: Int, count: Int) {
  require 0 <= fewer <= count, has_space(slots, span, count)
  claim has_space(slots, span, fewer)

  sum_scaled(slots, count, space => min(Int(space), fewer), space => count * min(Int(space), fewer))
  sum_scaled(slots, fewer, space => min(Int(space), count), space => fewer * min(Int(space), count))
  sum_le(slots, space => fewer * min(Int(space), count), space => count * min(Int(space), fewer))
}

pub proof fn more_slots_fit(slots: [u32], more: [u32], span: Int, count: Int) {
  require slots.size == more.size, every at in 0..slots.size { slots[at] <= more[at] }
  require has_space(slots, span, count)
  claim has_space(more, span, count)
}
