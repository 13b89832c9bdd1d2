// Where every core of a host, or of several hosts, stands for one machine size.
import ./fit
import ./hosts { Host }
import ./sizes { MachineSize }

// Stranded cores, by reason.
pub data Stranded { fragmentation: Int = 0, memory: Int = 0, disk: Int = 0, policy: Int = 0 }

pub fn Stranded.total(self) -> Int { @fragmentation + @memory + @disk + @policy }

// Apart from `machines`, these all count cores.
pub type Room {
  pub readonly size: read MachineSize,
  pub readonly machines: Int = 0,
  pub readonly total: Int = 0,
  pub readonly used: Int = 0,
  pub readonly reserved: Int = 0,
  pub readonly sellable: Int = 0,
  pub readonly stranded: Stranded = Stranded {},
}

pub fn on_host(host: Host, size: MachineSize) -> Room {
  cores = host.supply(:cores)
  used = cores.total - cores.free

  // A host under maintenance can't take over from one that fails, so it holds no reserve.
  if not host.is_in_service() {
    return Room { size, total: cores.total, used, stranded: Stranded { policy: cores.free } }
  }

  // Capping each stage at what's available takes the reserve from cores that couldn't be sold
  // anyway.
  counts = fit.fit_on(host, size)
  available = cores.available()
  by_cores = min(counts.by_cores * size.cores, available)
  with_memory = min(counts.with_memory * size.cores, available)
  with_disk = min(counts.with_disk * size.cores, available)
  sellable = counts.sellable * size.cores
  Room {
    size,
    machines: counts.sellable,
    total: cores.total,
    used,
    reserved: cores.free - available,
    sellable,
    stranded: Stranded {
      fragmentation: available - by_cores,
      memory: by_cores - with_memory,
      disk: with_memory - with_disk,
      policy: with_disk - sellable,
    },
  }
}

// Each host is judged alone, and only the finished counts are added.
pub fn on_hosts(hosts: [Host], size: MachineSize) -> Room {
  var sum = Room { size }
  for host in hosts { sum.add(on_host(host, size)) }
  sum
}

// This is private so that nothing can add up the rooms of different sizes.
fn Room.add(edit self, other: Room) {
  @machines += other.machines
  @total += other.total
  @used += other.used
  @reserved += other.reserved
  @sellable += other.sellable
  @stranded.fragmentation += other.stranded.fragmentation
  @stranded.memory += other.stranded.memory
  @stranded.disk += other.stranded.disk
  @stranded.policy += other.stranded.policy
}
