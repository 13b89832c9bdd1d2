// Counts machines that are made of equal parts, each of which needs a socket to itself.

pub type Span = Int where 1 <= it <= 4_294_967_295

// Returns how many machines of `span` parts fit, if socket i has space for `slots[i]` parts.
//
// A socket can hold at most one part of each machine, so n machines can use min(slots[i], n) of its
// slots. They fit if those come to n * span. If not, what they do come to is a smaller upper bound,
// and the search goes on from there.
pub fn most_machines(slots: [u32], span: Span) -> Int {
  var count = slots.sum(space => Int(space)) / span
  loop {
    supported = slots.sum(space => min(Int(space), count)) / span
    if supported >= count { return count }
    count = supported
  }
}
