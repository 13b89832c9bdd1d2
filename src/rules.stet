// What it means for machines to be sellable and for cores to be stranded, for the claims. This is
// written from the hosts' plain fields, and deliberately shares no function with the code that it
// judges.
import ./hosts { Host, Socket }
import ./layouts { Layout }
import ./sizes { MachineSize }

pub spec fn total_cores(host: Host) -> Int { host.sockets.sum(socket => socket.cores.total) }
pub spec fn used_cores(host: Host) -> Int { host.sockets.sum(socket => socket.cores.used) }
pub spec fn total_memory(host: Host) -> Int { host.sockets.sum(socket => socket.memory.total) }
pub spec fn used_memory(host: Host) -> Int { host.sockets.sum(socket => socket.memory.used) }

// How much a count of machines has to respect. Each limit includes the ones before it.
pub type Limit = cores | memory | disk | policy

// The socket itself has the cores and the memory for this many parts of machines.
pub spec fn holds(socket: Socket, size: MachineSize, limit: Limit, parts: Int) -> Bool {
  socket.cores.used + parts * (size.cores / size.sockets) <= socket.cores.total
    and (limit == :cores
      or socket.memory.used + parts * (size.memory / size.sockets) <= socket.memory.total)
}

// The layout has `count` whole machines, each on as many different sockets as the size says, and
// every socket holds all the parts that are put on it.
pub spec fn is_placement(
  host: Host,
  size: MachineSize,
  limit: Limit,
  count: Int,
  layout: Layout,
) -> Bool {
  layout.has_shape(count, size.sockets, host.sockets.size) and every at in 0..host.sockets.size {
    holds(host.sockets[at], size, limit, layout.parts_on(at))
  }
}

pub spec fn can_place(host: Host, size: MachineSize, limit: Limit, count: Int) -> Bool {
  opaque
  any layout: Layout { is_placement(host, size, limit, count, layout) }
}

pub spec fn has_disk(host: Host, size: MachineSize, count: Int) -> Bool {
  host.disk.used + count * size.disk <= host.disk.total
}

pub spec fn leaves_percent(total: Int, used: Int, percent: Int) -> Bool {
  100 * (total - used) >= percent * total
}

// The host is in service, and with `count` more machines it still has its reserve of everything
// that they use. That also means that it has the disk for them.
pub spec fn is_allowed(host: Host, size: MachineSize, count: Int) -> Bool {
  percent = host.reserve_percent
  host.maintenance.size == 0
    and leaves_percent(total_cores(host), used_cores(host) + count * size.cores, percent)
    and leaves_percent(total_memory(host), used_memory(host) + count * size.memory, percent)
    and (size.disk == 0
      or leaves_percent(host.disk.total, host.disk.used + count * size.disk, percent))
}

pub spec fn fits(host: Host, size: MachineSize, limit: Limit, count: Int) -> Bool {
  match limit {
    :cores | :memory => can_place(host, size, limit, count)
    :disk => can_place(host, size, :memory, count) and has_disk(host, size, count)
    :policy => can_place(host, size, :memory, count) and is_allowed(host, size, count)
  }
}

// The largest count that fits, or 0 if there is none.
pub spec fn most(host: Host, size: MachineSize, limit: Limit) -> Int {
  most_up_to(host, size, limit, total_cores(host))
}

spec fn most_up_to(host: Host, size: MachineSize, limit: Limit, top: Int) -> Int {
  claim 0 <= result <= max(top, 0), result == 0 or fits(host, size, limit, result)
  claim every count in 1..=top {
    if fits(host, size, limit, count) { count <= result }
  }

  if top <= 0 { return 0 }
  if fits(host, size, limit, top) { top } else { most_up_to(host, size, limit, top - 1) }
}

// Some machines fit exactly when there are no more than `top` of them.
pub spec fn fits_up_to(host: Host, size: MachineSize, limit: Limit, top: Int) -> Bool {
  every count: Int {
    if count > 0 { fits(host, size, limit, count) == (count <= top) }
  }
}

pub proof fn is_most(host: Host, size: MachineSize, limit: Limit, top: Int) {
  require 0 <= top <= total_cores(host) <= Int.max_value(), fits_up_to(host, size, limit, top)
  claim most(host, size, limit) == top
}

pub spec fn most_sellable(host: Host, size: MachineSize) -> Int { most(host, size, :policy) }

pub spec fn free_cores(host: Host) -> Int { total_cores(host) - used_cores(host) }

// The host's percentage of its cores, rounded up, as far as that many are free.
pub spec fn reserved_cores(host: Host) -> Int {
  if host.maintenance.size > 0 { return 0 }
  min((total_cores(host) * host.reserve_percent + 99) / 100, free_cores(host))
}

// The cores outside the reserve that machines could fill, if nothing beyond `limit` mattered.
spec fn fillable(host: Host, size: MachineSize, limit: Limit) -> Int {
  min(most(host, size, limit) * size.cores, free_cores(host) - reserved_cores(host))
}

// The cores that `limit` is the first to strand. Those of `:cores` are called fragmentation.
pub spec fn stranded_by(host: Host, size: MachineSize, limit: Limit) -> Int {
  if host.maintenance.size > 0 {
    return if limit == :policy { free_cores(host) } else { 0 }
  }

  without = match limit {
    :cores => free_cores(host) - reserved_cores(host)
    :memory => fillable(host, size, :cores)
    :disk => fillable(host, size, :memory)
    :policy => fillable(host, size, :disk)
  }

  without - fillable(host, size, limit)
}
