import random
import ./helpers { SmallHost, SmallSize, host_of, size_of }
import ./hosts { Amount }

test "memory on another socket is no use" {
  host = host_of([(16, 1), (1, 64)])
  expect fit_on(host, size_of(8, 16))
    == Fit { by_cores: 2, with_memory: 0, with_disk: 0, sellable: 0 }
}

test "only a size that spans sockets can use two of them" {
  host = host_of([(12, 64), (12, 64)])
  expect fit_on(host, size_of(16, 32)).sellable == 0
  expect fit_on(host, size_of(16, 32, sockets: 2)).sellable == 1
  expect fit_on(host_of([(64, 256)]), size_of(16, 32, sockets: 2)).sellable == 0
}

test "each constraint lowers the count in turn" {
  host = host_of([(40, 32)], disk: 70, reserve: 20)
  expect fit_on(host, size_of(4, 4, disk: 10))
    == Fit { by_cores: 10, with_memory: 8, with_disk: 7, sellable: 5 }
}

test "a size with no disk fits on a host with none" {
  expect fit_on(host_of([(8, 8)], disk: 0), size_of(4, 4)).sellable == 2
}

// Starts one machine after another, on every possible set of sockets, and returns the most that
// ran. A set is a bit mask.
fn by_search(host: Host, size: MachineSize, first_set: Int = 1) -> Int {
  if not host.maintenance.is_empty() { return 0 }
  var best = 0
  for set in first_set..(1 << host.sockets.size) {
    chosen = List.filled_by(host.sockets.size, at => at).filter(at => ((set >> at) & 1) == 1)
    if chosen.size != size.sockets { continue }
    after = start_machine(host, size, chosen) catch _ { continue }
    if keeps_reserve(after, size) { best = max(best, 1 + by_search(after, size, set)) }
  }

  best
}

fn start_machine(take host: Host, size: MachineSize, sockets: [Int]) -> Host {
  for at in sockets {
    host.sockets[at].cores.occupy(size.cores / sockets.size, :cores)
    host.sockets[at].memory.occupy(size.memory / sockets.size, :memory)
  }

  host.disk.occupy(size.disk, :disk)
  host
}

fn keeps_reserve(host: Host, size: MachineSize) -> Bool {
  limit = 100 - host.reserve_percent
  host.sockets.sum(s => 100 * s.cores.used - limit * s.cores.total) <= 0
    and host.sockets.sum(s => 100 * s.memory.used - limit * s.memory.total) <= 0
    and (size.disk == 0 or 100 * host.disk.used <= limit * host.disk.total)
}

test "agrees with starting machines one by one" (small: SmallHost, shape: SmallSize) {
  expect fit_on(small.host(), shape.machine_size()).sellable
    == by_search(small.host(), shape.machine_size())
}

// Most generated hosts sell nothing, so this draws roomier ones, and checks that they do sell.
test "agrees with starting machines one by one on roomy hosts" {
  var rng = random.new(1), selling = 0
  for _ in 0..1000 {
    sockets = List.filled_by(1 + rng.below(3), _ => (rng.below(9), rng.below(9)))
    host = host_of(sockets.map(((cores, memory)) => (cores, memory)), rng.below(20), rng.below(40))
    span = 1 + rng.below(sockets.size)
    size = size_of(span * (1 + rng.below(3)), span * (1 + rng.below(3)), rng.below(3), span)
    expected = by_search(host, size)
    expect fit_on(host, size).sellable == expected
    if expected > 0 { selling += 1 }
  }

  expect selling > 400
}

// Each count before the last is what the host could sell if the later constraints were lifted.
test "every stage agrees with starting machines one by one, on up to five sockets" {
  var rng = random.new(2), gaps = [0; 3]
  for _ in 0..400 {
    sockets: List<(Amount, Amount)> =
      List.filled_by(2 + rng.below(4), _ => (rng.below(5), rng.below(5)))
    span = 2 + rng.below(sockets.size - 1)
    size = size_of(span, span, rng.below(3), span)
    disk = rng.below(6)
    host = host_of(sockets, disk, rng.below(40))
    expected = Fit {
      by_cores: by_search(host_of(sockets.map(((cores, _)) => (cores, 1000))), size),
      with_memory: by_search(host_of(sockets), size),
      with_disk: by_search(host_of(sockets, disk), size),
      sellable: by_search(host, size),
    }

    expect fit_on(host, size) == expected
    gaps[0] += Int(expected.with_memory < expected.by_cores)
    gaps[1] += Int(expected.with_disk < expected.with_memory)
    gaps[2] += Int(expected.sellable < expected.with_disk)
  }

  expect gaps.all(cases => cases > 20)
}
