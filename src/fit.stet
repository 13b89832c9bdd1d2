// How many machines of one size fit on one host.
import ./hosts { Host, Socket }
import ./sizes { MachineSize }
import ./spread

// Each count obeys one more constraint than the one before it, so the gaps between them show what
// each constraint costs.
pub data Fit {
  by_cores: Int,     // The sockets have the cores.
  with_memory: Int,  // Those same sockets have the memory.
  with_disk: Int,    // The host has the disk.
  sellable: Int,     // The host is in service, and its reserve stays free.
}

pub fn fit_on(host: Host, size: MachineSize) -> Fit {
  by_cores =
    spread.most_machines(host.sockets.map(socket => core_slots(socket, size)), size.sockets)
  with_memory = spread.most_machines(host.sockets.map(socket => slots(socket, size)), size.sockets)
  with_disk = limit_by_disk(with_memory, host.disk.free(), size)
  sellable = if host.is_in_service() { limit_by_reserve(with_disk, host, size) } else { 0 }
  Fit { by_cores, with_memory, with_disk, sellable }
}

// How many parts of machines a socket has the cores for.
fn core_slots(socket: Socket, size: MachineSize) -> u32 {
  u32(socket.cores.free() / size.cores_per_socket())
}

// How many parts of machines a socket has both the cores and the memory for.
fn slots(socket: Socket, size: MachineSize) -> u32 {
  min(core_slots(socket, size), u32(socket.memory.free() / size.memory_per_socket()))
}

fn limit_by_disk(count: Int, disk: Int, size: MachineSize) -> Int {
  if size.disk == 0 { count } else { min(count, disk / size.disk) }
}

fn limit_by_reserve(count: Int, host: Host, size: MachineSize) -> Int {
  by_cores = host.supply(:cores).available() / size.cores
  by_memory = host.supply(:memory).available() / size.memory
  limit_by_disk(min(count, min(by_cores, by_memory)), host.supply(:disk).available(), size)
}
