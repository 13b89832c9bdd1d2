// Whole machines on a host's sockets, for the claims. This proves that counting parts socket by
// socket, as `spread.has_space` does, says exactly when such machines fit.
import ./spread { has_space }

// For each machine, whether it has a part on each socket. So it can't have two on the same one.
pub spec data Layout { machines: List<List<Bool>> }

// There are `count` machines, and each is on exactly `span` of the host's sockets.
pub spec fn Layout.has_shape(self, count: Int, span: Int, socket_count: Int) -> Bool {
  @machines.size == count and every machine in @machines {
    machine.size == socket_count and machine.count(is_on => is_on) == span
  }
}

pub spec fn Layout.parts_on(self, socket: Int) -> Int {
  @machines.count(machine => has_part(machine, socket))
}

spec fn has_part(machine: [Bool], socket: Int) -> Bool {
  0 <= socket < machine.size and machine[socket]
}

// The layout has `count` machines, and puts at most `slots[i]` parts on socket i.
pub spec fn Layout.fits(self, slots: [u32], span: Int, count: Int) -> Bool {
  @has_shape(count, span, slots.size) and every at in 0..slots.size { @parts_on(at) <= slots[at] }
}

// No way of laying out machines beats the count of parts.
pub proof fn layout_needs_space(layout: Layout, slots: [u32], span: Int, count: Int) {
  require layout.fits(slots, span, count)
  claim has_space(slots, span, count)

  parts_add_up(layout.machines, slots.size, span)
}

proof fn parts_add_up(machines: [List<Bool>], socket_count: Int, span: Int) {
  require every machine in machines {
    machine.size == socket_count and machine.count(is_on => is_on) == span
  }

  claim range_list(0, socket_count).sum(at => machines.count(machine => has_part(machine, at)))
    == machines.size * span

  sum_by_rows_or_columns(
    machines,
    range_list(0, socket_count),
    (machine, at) => Int(has_part(machine, at)),
    _ => span,
    at => machines.count(machine => has_part(machine, at)),
  )
}

// Where there is space for the parts, there is a layout. It comes from dealing each socket's slots
// to the machines in turn, like cards, and never more than one round from one socket.
pub proof fn space_gives_layout(slots: [u32], span: Int, count: Int) {
  require span >= 0, count >= 0, has_space(slots, span, count)
  claim dealt(slots, span, count).fits(slots, span, count)

  deal = Deal { count, rounds: span, extra: 0 }
  prove every machine in 0..count { deal.hand(slots, machine).count(is_on => is_on) == span } by {
    hand_is_full(deal, slots, machine)
  }

  prove every at in 0..slots.size { dealt(slots, span, count).parts_on(at) <= slots[at] } by {
    socket_is_not_overdealt(deal, slots, at)
  }
}

pub spec fn dealt(slots: [u32], span: Int, count: Int) -> Layout {
  deal = Deal { count, rounds: span, extra: 0 }
  Layout { machines: range_list(0, count).map(machine => deal.hand(slots, machine)) }
}

// Each of `count` machines is still owed `rounds` parts, and the first `extra` of them one more.
spec data Deal { count: Int, rounds: Int, extra: Int }

spec fn Deal.owed(self, machine: Int) -> Int { @rounds + Int(machine < @extra) }

// A socket serves the machines that are owed one more, and then starts a round from the last one.
spec fn Deal.after(self, space: u32) -> Deal {
  left = @extra - min(Int(space), @count)
  if left >= 0 or @rounds == 0 { return Deal { ..self, extra: max(left, 0) } }
  Deal { ..self, rounds: @rounds - 1, extra: @count + left }
}

spec fn Deal.serves(self, space: u32, machine: Int) -> Bool {
  @after(space).owed(machine) < @owed(machine)
}

// The sockets that one machine gets. The last socket deals first.
spec fn Deal.hand(self, slots: [u32], machine: Int) -> List<Bool> {
  claim result.size == slots.size

  space = slots.last() else return []
  @after(space).hand(slots[..slots.size - 1], machine) + [@serves(space, machine)]
}

proof fn hand_is_full(deal: Deal, slots: [u32], machine: Int) {
  require deal.rounds >= 0, 0 <= deal.extra <= deal.count, 0 <= machine < deal.count
  require slots.sum(space => min(Int(space), deal.count)) >= deal.rounds * deal.count + deal.extra
  claim deal.hand(slots, machine).count(is_on => is_on) == deal.owed(machine)

  if slots.last() is some(space) {
    hand_is_full(deal.after(space), slots[..slots.size - 1], machine)
  }
}

proof fn socket_is_not_overdealt(deal: Deal, slots: [u32], at: Int) {
  require 0 <= deal.extra <= deal.count, 0 <= at < slots.size
  claim range_list(0, deal.count).count(machine => has_part(deal.hand(slots, machine), at))
    <= slots[at]

  last = slots.size - 1
  if at < last {
    socket_is_not_overdealt(deal.after(slots[last]), slots[..last], at)
  } else {
    served_add_up(deal, slots[last], deal.count)
  }
}

// Among the first `n` machines, as many are served as their debt goes down.
proof fn served_add_up(deal: Deal, space: u32, n: Int) {
  require 0 <= deal.extra <= deal.count, 0 <= n <= deal.count
  claim range_list(0, n).count(machine => deal.serves(space, machine))
    == min(n, deal.extra)
      - min(n, deal.after(space).extra)
      + if deal.after(space).rounds < deal.rounds { n } else { 0 }
}
