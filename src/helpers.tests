import ./hosts { Amount, Host, Percent, Pool, Socket }

// Returns an empty host. Each socket is given as its cores and its memory.
pub fn host_of(sockets: [(Amount, Amount)], disk: Amount = 1000, reserve: Percent = 0) -> Host {
  Host {
    name: "host",
    sockets: sockets.map(((cores, memory)) => Socket { cores: Pool(cores), memory: Pool(memory) }),
    disk: Pool(disk),
    reserve_percent: reserve,
  }
}
