// What it means for machines to be sellable, for the claims. This is written from the hosts' plain
// fields, and deliberately shares no function with the code that it judges.
import ./hosts { Host, Socket }
import ./layouts { Layout }
import ./sizes { MachineSize }

pub spec fn total_cores(host: Host) -> Int { host.sockets.sum(socket => socket.cores.total) }
pub spec fn used_cores(host: Host) -> Int { host.sockets.sum(socket => socket.cores.used) }
pub spec fn total_memory(host: Host) -> Int { host.sockets.sum(socket => socket.memory.total) }
pub spec fn used_memory(host: Host) -> Int { host.sockets.sum(socket => socket.memory.used) }

// The socket itself has the cores and the memory for this many parts of machines.
pub spec fn holds(socket: Socket, size: MachineSize, parts: Int) -> Bool {
  socket.cores.used + parts * (size.cores / size.sockets) <= socket.cores.total
    and socket.memory.used + parts * (size.memory / size.sockets) <= socket.memory.total
}

// The layout has `count` whole machines, each on as many different sockets as the size says, and
// every socket holds all the parts that are put on it.
pub spec fn is_placement(host: Host, size: MachineSize, count: Int, layout: Layout) -> Bool {
  layout.has_shape(count, size.sockets, host.sockets.size)
    and every at in 0..host.sockets.size { holds(host.sockets[at], size, layout.parts_on(at)) }
}

pub spec fn can_place(host: Host, size: MachineSize, count: Int) -> Bool {
  any layout: Layout { is_placement(host, size, count, layout) }
}

pub spec fn leaves_percent(total: Int, used: Int, percent: Int) -> Bool {
  100 * (total - used) >= percent * total
}

// The host is in service, and with `count` more machines it still has its reserve of everything
// that they use. That also means that it has the disk for them.
pub spec fn is_allowed(host: Host, size: MachineSize, count: Int) -> Bool {
  percent = host.reserve_percent
  host.maintenance.size == 0
    and leaves_percent(total_cores(host), used_cores(host) + count * size.cores, percent)
    and leaves_percent(total_memory(host), used_memory(host) + count * size.memory, percent)
    and (size.disk == 0
      or leaves_percent(host.disk.total, host.disk.used + count * size.disk, percent))
}

pub spec fn can_sell(host: Host, size: MachineSize, count: Int) -> Bool {
  is_allowed(host, size, count) and can_place(host, size, count)
}

// The largest count that the host can sell, or 0 if there is none.
pub spec fn most_sellable(host: Host, size: MachineSize) -> Int {
  most_up_to(host, size, total_cores(host))
}

spec fn most_up_to(host: Host, size: MachineSize, limit: Int) -> Int {
  claim result >= 0, result == 0 or can_sell(host, size, result)
  claim every count in 1..=limit {
    if can_sell(host, size, count) { count <= result }
  }

  if limit <= 0 { return 0 }
  if can_sell(host, size, limit) { limit } else { most_up_to(host, size, limit - 1) }
}
