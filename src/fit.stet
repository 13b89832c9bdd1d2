// How many machines of one size fit on one host.
import ./hosts { Host, Socket }
import ./layouts { Layout }
import ./rules { Limit, can_place, fits_up_to, holds, is_allowed, is_placement }
import ./sizes { MachineSize }
import ./spread

// Each count obeys one more constraint than the one before it, so the gaps between them show what
// each constraint costs.
pub data Fit {
  by_cores: Int,     // The sockets have the cores.
  with_memory: Int,  // Those same sockets have the memory.
  with_disk: Int,    // The host has the disk.
  sellable: Int,     // The host is in service, and its reserve stays free.
}

pub fn fit_on(host: Host, size: MachineSize) -> Fit {
  claim 0 <= result.sellable <= result.with_disk <= result.with_memory <= result.by_cores

  // The sellable machines really fit, and selling them breaks no policy.
  claim can_place(host, size, :memory, result.sellable)
  claim result.sellable == 0 or is_allowed(host, size, result.sellable)

  // No other placement would sell more.
  claim fits_up_to(host, size, :policy, result.sellable)

  // The other counts are exact too, since they decide what a stranded core is blamed on.
  claim fits_up_to(host, size, :cores, result.by_cores)
  claim fits_up_to(host, size, :memory, result.with_memory)
  claim fits_up_to(host, size, :disk, result.with_disk)
  claim result.by_cores * size.cores <= rules.free_cores(host)

  (by_cores, with_memory) = fit_on_sockets(host, size)
  proof placed_within_totals(host, size, :cores, by_cores)
  with_disk = limit_by_disk(with_memory, host.disk.free(), size)
  sellable = if host.is_in_service() { limit_by_reserve(with_disk, host, size) } else { 0 }
  Fit { by_cores, with_memory, with_disk, sellable }
}

// Returns the count for which the sockets have the cores, and that for which they have memory too.
fn fit_on_sockets(host: Host, size: MachineSize) -> (Int, Int) {
  claim 0 <= result.1 <= result.0
  claim every count: Int {
    can_place(host, size, :cores, count) == (0 <= count <= result.0)
  }

  claim every count: Int {
    can_place(host, size, :memory, count) == (0 <= count <= result.1)
  }

  for_cores = host.sockets.map(socket => core_slots(socket, size))
  for_both = host.sockets.map(socket => slots(socket, size))
  by_cores = spread.most_machines(for_cores, size.sockets)
  with_memory = spread.most_machines(for_both, size.sockets)
  proof spread.more_slots_fit(for_both, for_cores, size.sockets, with_memory)
  prove every count: Int {
    can_place(host, size, :cores, count) == (0 <= count <= by_cores)
  } by {
    space_decides(host, size, :cores, for_cores, count)
  }

  prove every count: Int {
    can_place(host, size, :memory, count) == (0 <= count <= with_memory)
  } by {
    space_decides(host, size, :memory, for_both, count)  // Here a slot needs memory too.
  }

  (by_cores, with_memory)
}

proof fn space_decides(host: Host, size: MachineSize, limit: Limit, spaces: [u32], count: Int) {
  require spaces == host.sockets.map(socket => if limit == :cores {
    core_slots(socket, size)
  } else {
    slots(socket, size)
  })

  claim can_place(host, size, limit, count)
    == (count >= 0 and spread.has_space(spaces, size.sockets, count))

  if count >= 0 and spread.has_space(spaces, size.sockets, count) {
    layouts.space_gives_layout(spaces, size.sockets, count)
    prove is_placement(host, size, limit, count, layouts.dealt(spaces, size.sockets, count))
  }

  prove every layout: Layout {
    if is_placement(host, size, limit, count, layout) {
      spread.has_space(spaces, size.sockets, count)
    }
  } by {
    layouts.layout_needs_space(layout, spaces, size.sockets, count)
  }
}

// Machines that fit the sockets one by one also fit the host as a whole.
pub proof fn placed_within_totals(host: Host, size: MachineSize, limit: Limit, count: Int) {
  require can_place(host, size, limit, count)
  claim count * size.cores <= rules.free_cores(host)
  claim limit == :cores or count * size.memory <= rules.total_memory(host) - rules.used_memory(host)

  spaces = host.sockets.map(socket => if limit == :cores {
    core_slots(socket, size)
  } else {
    slots(socket, size)
  })

  space_decides(host, size, limit, spaces, count)
  parts_add_up(
    spaces,
    host.sockets.map(socket => socket.cores.total - socket.cores.used),
    size.sockets,
    size.cores / size.sockets,
    count,
  )
  if limit != :cores {
    parts_add_up(
      spaces,
      host.sockets.map(socket => socket.memory.total - socket.memory.used),
      size.sockets,
      size.memory / size.sockets,
      count,
    )
    prove size.sockets * (size.memory / size.sockets) == size.memory
  }
}

proof fn parts_add_up(spaces: [u32], free: [Int], span: Int, part: Int, count: Int) {
  require part >= 0, spread.has_space(spaces, span, count)
  require free.size == spaces.size, every at in 0..free.size { part * spaces[at] <= free[at] }
  claim count * (span * part) <= free.sum()

  sum_scaled(spaces, part, space => Int(space), space => part * space)
  prove spaces.sum(space => part * space) <= free.sum()
}

// How many parts of machines a socket has the cores for.
fn core_slots(socket: Socket, size: MachineSize) -> u32 {
  claim every parts: Int { holds(socket, size, :cores, parts) == (parts <= result) }

  u32(socket.cores.free() / size.cores_per_socket())
}

// How many parts of machines a socket has both the cores and the memory for.
fn slots(socket: Socket, size: MachineSize) -> u32 {
  claim every parts: Int { holds(socket, size, :memory, parts) == (parts <= result) }

  min(core_slots(socket, size), u32(socket.memory.free() / size.memory_per_socket()))
}

fn limit_by_disk(count: Int, disk: Int, size: MachineSize) -> Int {
  claim every n: Int {
    if disk >= 0 { (n <= result) == (n <= count and n * size.disk <= disk) }
  }

  if size.disk == 0 { count } else { min(count, disk / size.disk) }
}

fn limit_by_reserve(count: Int, host: Host, size: MachineSize) -> Int {
  claim if count >= 0 { 0 <= result <= count }
  claim if host.is_in_service() {
    every n in 1..=count { is_allowed(host, size, n) == (n <= result) }
  }

  by_cores = host.supply(:cores).available() / size.cores
  by_memory = host.supply(:memory).available() / size.memory
  limit_by_disk(min(count, min(by_cores, by_memory)), host.supply(:disk).available(), size)
}
