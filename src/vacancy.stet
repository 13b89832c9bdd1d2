// Which host, and which of its sockets, a guest would move to.
import ./hosts { Amount, Host, Socket }
import ./records { GuestRow, PerSocket }
import ./room
import ./sizes { MachineSize }

// What a host can take in without using its reserve or losing a machine of one size. It's worked
// out ahead, since every guest that might move is offered to every host of its cluster.
pub type Vacancy {
  pub readonly host: Host,
  pub readonly stranded_cores: Int,
  free_cores: Int,
  machines: Int,
  spare_memory: Int,
  spare_disk: Int,
  spare_slots: Int,  // How many parts of machines the sockets hold, beyond those that are sold.
}

pub fn Vacancy.new(take host: Host, size: MachineSize) -> Vacancy {
  require host.is_in_service()

  counts = room.on_host(host, size)
  machines = counts.machines
  slots = host.sockets.sum(socket => slots_beside(Group {}, socket, size, machines))
  Vacancy {
    stranded_cores: counts.stranded.total(),
    free_cores: counts.total - counts.used,
    machines,
    spare_memory: host.supply(:memory).available() - machines * size.memory,
    spare_disk: host.supply(:disk).available() - machines * size.disk,
    spare_slots: slots - machines * size.sockets,
    host,
  }
}

// The parts of a guest that share a socket.
data Group { cores: Int = 0, memory: Int = 0 }

// How many parts of machines the socket would hold, with the group on it. As in `spread.has_space`,
// more than one for each machine are no use.
fn slots_beside(group: Group, socket: Socket, size: MachineSize, machines: Int) -> Int {
  by_cores = (socket.cores.free() - group.cores) / size.cores_per_socket()
  by_memory = (socket.memory.free() - group.memory) / size.memory_per_socket()
  min(machines, min(by_cores, by_memory))
}

// `host_at` is a position in the hosts that were offered, and `socket` is the guest's new cell.
pub data Destination { host_at: Int, socket: PerSocket }

// Of the hosts that can take the guest, chooses the first with the fewest free cores. `source_at`
// is the position of the guest's own host.
pub fn choose(
  cluster: [Vacancy],
  source_at: Int,
  guest: GuestRow,
  size: MachineSize,
) -> Destination? {
  var by_socket = Map<Amount, Group>()
  for part, number in guest.socket.amounts {
    edit group = by_socket.get_or_insert(number, Group {})
    group.cores += guest.cores.amounts[part]
    group.memory += guest.memory_mib.amounts[part]
  }

  groups = by_socket.values()
  cores = guest.total(:cores)
  memory = guest.total(:memory)
  var best: (Int, List<Amount>)? = none
  for at, vacancy in cluster {
    if at == source_at or not vacancy.can_spare(cores, memory, guest.disk_gib) { continue }
    if best is some((rival, _)) and cluster[rival].free_cores <= vacancy.free_cores { continue }
    if vacancy.sockets_for(groups, size) is some(sockets) { best = (at, sockets) }
  }

  (host_at, sockets) = try best
  var renumbered = Map<Amount, Amount>()
  for at, number in by_socket.keys() { renumbered[number] = sockets[at] }
  Destination {
    host_at,
    socket: PerSocket { amounts: guest.socket.amounts.map(number => renumbered[number]) },
  }
}

// Nothing spare is below 0, so a host that is short of a resource can take a guest that uses none.
fn Vacancy.can_spare(self, cores: Int, memory: Int, disk: Int) -> Bool {
  cores <= @stranded_cores and memory <= @spare_memory and disk <= @spare_disk
}

// Returns a socket for each group, unless one has none, or the sockets would hold fewer machines.
fn Vacancy.sockets_for(self, groups: [Group], size: MachineSize) -> List<Amount>? {
  var chosen = List<Amount>(), spare_slots = @spare_slots
  for group in groups {
    number = try tightest_socket(@host.sockets, group, chosen)
    socket = @host.sockets[number]
    spare_slots -= slots_beside(Group {}, socket, size, @machines)
      - slots_beside(group, socket, size, @machines)
    if spare_slots < 0 { return none }
    chosen.push(number)
  }

  chosen
}

// Of the unused sockets that hold the group, returns the lowest with the fewest free cores.
fn tightest_socket(sockets: [Socket], group: Group, used: [Amount]) -> Amount? {
  var best: Amount? = none
  for at, socket in sockets {
    if socket.cores.free() < group.cores or socket.memory.free() < group.memory { continue }
    if best is some(rival) and sockets[rival].cores.free() <= socket.cores.free() { continue }
    if not used.has(Amount(at)) { best = at }
  }

  best
}
