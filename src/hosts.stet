// A host: what it has, what its guests use, and what its operator holds back.
import ./names { Name }

// A number of cores, MiB or GiB. 32 bits are ample for one host, and let a fleet's sums fit an Int.
pub type Amount = Int where 0 <= it <= 4_294_967_295
pub type Percent = Int where 0 <= it <= 100

// A supply of one resource.
pub type Pool { pub readonly total: Amount, pub readonly used: Amount = 0 }
  claim @used <= @total

pub fn Pool.new(total: Amount) -> Pool { Pool { total } }

pub fn Pool.free(self) -> Amount { @total - @used }

pub table Resource | unit: Str {
  cores            | "cores"
  memory           | "MiB of memory"
  disk             | "GiB of disk"
}

pub data Overcommitted { resource: Resource, wanted: Amount, free: Amount }

pub fn Pool.occupy(edit self, wanted: Amount, resource: Resource) {
  claim fails == (old @used + wanted > @total)
  claim @total == old @total
  claim @used == if succeeds { old @used + wanted } else { old @used }

  if wanted > @free() { fail Overcommitted { resource, wanted, free: @free() } }
  @used += wanted
}

pub fn Pool.release(edit self, amount: Amount) {
  require amount <= @used

  @used -= amount
}

// A processor socket and the memory that is attached to it.
pub data Socket { cores: Pool, memory: Pool }

pub data Host {
  name: Name,
  sockets: List<Socket>,
  disk: Pool,
  reserve_percent: Percent,
  maintenance: List<Text> = [],  // The reason on each mark, which may be empty.
}

pub fn Host.is_in_service(self) -> Bool { @maintenance.is_empty() }

// One resource over a whole host, and how much of it has to stay free in case of failures.
pub data Supply { total: Int, free: Int, reserve: Int }

pub fn Host.supply(self, resource: Resource) -> Supply {
  (total, free) = match resource {
    :cores =>
      (@sockets.sum(socket => socket.cores.total), @sockets.sum(socket => socket.cores.free()))
    :memory =>
      (@sockets.sum(socket => socket.memory.total), @sockets.sum(socket => socket.memory.free()))
    :disk => (Int(@disk.total), Int(@disk.free()))
  }

  // This rounds up, so that the reserve is never less than the operator asked for.
  Supply { total, free, reserve: (total * @reserve_percent).ceil_div(100) }
}

// What is free beyond the reserve. It's zero if guests already reach into the reserve.
pub fn Supply.available(self) -> Int { max(@free - @reserve, 0) }

pub fn Supply.is_short(self) -> Bool { @free < @reserve }

pub fn Host.is_short_of_reserve(self) -> Bool {
  Resource.all.any(resource => @supply(resource).is_short())
}
