// Where every core of a host, or of several hosts, stands for one machine size.
import ./fit
import ./hosts { Host }
import ./rules {
  fits, is_allowed, most_sellable, reserved_cores, stranded_by, total_cores, used_cores,
}
import ./sizes { MachineSize }

// Stranded cores, by reason.
pub data Stranded { fragmentation: Int = 0, memory: Int = 0, disk: Int = 0, policy: Int = 0 }

pub fn Stranded.total(self) -> Int { @fragmentation + @memory + @disk + @policy }

// Apart from `machines`, these all count cores.
pub type Room {
  pub readonly size: read MachineSize,
  pub readonly machines: Int = 0,
  pub readonly total: Int = 0,
  pub readonly used: Int = 0,
  pub readonly reserved: Int = 0,
  pub readonly sellable: Int = 0,
  pub readonly stranded: Stranded = Stranded {},
}
  // Every core is counted exactly once.
  claim @total
    == @used
      + @reserved
      + @sellable
      + @stranded.fragmentation
      + @stranded.memory
      + @stranded.disk
      + @stranded.policy
  claim @total == @used + @reserved + @sellable + @stranded.total()  // As the reports show it.
  claim @used >= 0, @reserved >= 0, @machines >= 0
  claim @stranded.fragmentation >= 0,
    @stranded.memory >= 0,
    @stranded.disk >= 0,
    @stranded.policy >= 0
  claim @sellable == @machines * @size.cores

pub fn on_host(host: Host, size: MachineSize) -> Room {
  claim result.size == size
  claim result.total == total_cores(host), result.used == used_cores(host)

  claim result.machines == most_sellable(host, size)

  // Nothing is sold out of the reserve, or on a host under maintenance.
  claim result.machines == 0 or is_allowed(host, size, result.machines)

  claim result.reserved == reserved_cores(host)

  // Each stranded core gets the first reason that applies.
  claim result.stranded.fragmentation == stranded_by(host, size, :cores)
  claim result.stranded.memory == stranded_by(host, size, :memory)
  claim result.stranded.disk == stranded_by(host, size, :disk)
  claim result.stranded.policy == stranded_by(host, size, :policy)

  // A reason is given only if it's in the way: some number of machines passes everything before it,
  // and fails on it. A later reason may stop those machines too.
  claim if result.stranded.memory > 0 {
    any count: Int {
      fits(host, size, :cores, count) and not fits(host, size, :memory, count)
    }
  }

  claim if result.stranded.disk > 0 {
    any count: Int {
      fits(host, size, :memory, count) and not fits(host, size, :disk, count)
    }
  }

  claim if result.stranded.policy > 0 and host.maintenance.size == 0 {
    host.reserve_percent > 0 and fits(host, size, :disk, result.machines + 1)
  }

  // Nor is a shortage passed off as fragmentation: no layout could fill any of those cores.
  claim every count: Int {
    if result.stranded.fragmentation > 0 and count > 0 and fits(host, size, :cores, count) {
      count * size.cores
        <= result.total - result.used - result.reserved - result.stranded.fragmentation
    }
  }

  cores = host.supply(:cores)
  used = cores.total - cores.free

  // A host under maintenance can't take over from one that fails, so it holds no reserve.
  if not host.is_in_service() {
    return Room { size, total: cores.total, used, stranded: Stranded { policy: cores.free } }
  }

  // Capping each stage at what's available takes the reserve from cores that couldn't be sold
  // anyway.
  counts = fit.fit_on(host, size)
  proof rules.is_most(host, size, :cores, counts.by_cores)
  proof rules.is_most(host, size, :memory, counts.with_memory)
  proof rules.is_most(host, size, :disk, counts.with_disk)
  proof rules.is_most(host, size, :policy, counts.sellable)
  available = cores.available()
  by_cores = min(counts.by_cores * size.cores, available)
  with_memory = min(counts.with_memory * size.cores, available)
  with_disk = min(counts.with_disk * size.cores, available)
  sellable = counts.sellable * size.cores
  prove if counts.sellable < counts.with_disk { host.reserve_percent > 0 } by {
    more = counts.sellable + 1
    prove fits(host, size, :disk, more) and not fits(host, size, :policy, more)
    fit.placed_within_totals(host, size, :memory, more)
  }

  Room {
    size,
    machines: counts.sellable,
    total: cores.total,
    used,
    reserved: cores.free - available,
    sellable,
    stranded: Stranded {
      fragmentation: available - by_cores,
      memory: by_cores - with_memory,
      disk: with_memory - with_disk,
      policy: with_disk - sellable,
    },
  }
}

// Every column is the sum of what each host has alone, for this one size.
pub spec fn Room.is_total_of(self, hosts: [Host], size: MachineSize) -> Bool {
  @size == size
    and @total == hosts.sum(host => total_cores(host))
    and @used == hosts.sum(host => used_cores(host))
    and @machines == hosts.sum(host => most_sellable(host, size))
    and @reserved == hosts.sum(host => reserved_cores(host))
    and @stranded.fragmentation == hosts.sum(host => stranded_by(host, size, :cores))
    and @stranded.memory == hosts.sum(host => stranded_by(host, size, :memory))
    and @stranded.disk == hosts.sum(host => stranded_by(host, size, :disk))
    and @stranded.policy == hosts.sum(host => stranded_by(host, size, :policy))
}

// Each host is judged alone, and only the finished counts are added.
pub fn on_hosts(hosts: [Host], size: MachineSize) -> Room {
  claim result.is_total_of(hosts, size)

  var sum = Room { size }
  for host in hosts { sum.add(on_host(host, size)) }
  sum
}

fn Room.add(edit self, other: Room) {
  proved require other.size == @size  // Different sizes are alternatives, and never add up.

  @machines += other.machines
  @total += other.total
  @used += other.used
  @reserved += other.reserved
  @sellable += other.sellable
  @stranded.fragmentation += other.stranded.fragmentation
  @stranded.memory += other.stranded.memory
  @stranded.disk += other.stranded.disk
  @stranded.policy += other.stranded.policy
}
