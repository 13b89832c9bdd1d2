import ./helpers { SmallHost, SmallSize, host_of, size_of }

fn stranded_on(host: Host, size: MachineSize) -> Stranded { on_host(host, size).stranded }

test "each reason alone" {
  size = size_of(16, 64, disk: 100)
  expect stranded_on(host_of([(12, 99), (12, 99)]), size) == Stranded { fragmentation: 24 }
  expect stranded_on(host_of([(32, 127)]), size) == Stranded { memory: 16 }
  expect stranded_on(host_of([(32, 128)], disk: 199), size) == Stranded { disk: 16 }
  expect stranded_on(host_of([(32, 128)], reserve: 10), size) == Stranded { policy: 12 }
}

test "all reasons on one host" {
  size = size_of(4, 4, disk: 10)
  room = on_host(host_of([(43, 16), (3, 16), (3, 0)], disk: 31, reserve: 4), size)
  expect (room.total, room.used, room.reserved, room.sellable, room.machines) == (49, 0, 2, 8, 2)
  expect room.stranded == Stranded { fragmentation: 7, memory: 24, disk: 4, policy: 4 }
}

test "a size that spans sockets gets the same reasons" {
  size = size_of(8, 8, disk: 10, sockets: 2)
  expect stranded_on(host_of([(16, 16), (16, 8)], disk: 10), size)
    == Stranded { memory: 16, disk: 8 }
  expect stranded_on(host_of([(16, 99), (4, 99)]), size) == Stranded { fragmentation: 12 }
  expect stranded_on(host_of([(16, 99)]), size) == Stranded { fragmentation: 16 }
  expect stranded_on(host_of([(16, 99), (16, 99)], reserve: 10), size) == Stranded { policy: 4 }
}

test "a reserve of memory or disk strands cores by policy" {
  size = size_of(4, 4, disk: 10)
  expect stranded_on(host_of([(20, 16)], reserve: 10), size) == Stranded { memory: 2, policy: 4 }
  expect stranded_on(host_of([(20, 99)], disk: 40, reserve: 10), size)
    == Stranded { disk: 2, policy: 4 }
}

test "mending the first reason may only move cores to the next" {
  size = size_of(16, 16)
  expect stranded_on(host_of([(32, 31)], reserve: 10), size) == Stranded { memory: 12 }
  expect stranded_on(host_of([(32, 999)], reserve: 10), size) == Stranded { policy: 12 }
}

test "the reserve comes first from cores that couldn't be sold anyway" {
  size = size_of(16, 16)
  room = on_host(host_of([(20, 99)], reserve: 20), size)
  expect (room.reserved, room.sellable, room.stranded.total()) == (4, 16, 0)
}

test "only what's still free counts as reserved" {
  var host = host_of([(20, 99)], reserve: 50)
  host.sockets[0].cores.occupy(17, :cores)
  size = size_of(1, 1)
  room = on_host(host, size)
  expect (room.used, room.reserved, room.sellable, room.stranded.total()) == (17, 3, 0, 0)
}

test "a spare host is all reserve" {
  size = size_of(1, 1)
  expect on_host(host_of([(20, 99)], reserve: 100), size).reserved == 20
}

test "maintenance strands every free core by policy" {
  var host = host_of([(20, 1)], reserve: 10)
  host.sockets[0].cores.occupy(3, :cores)
  host.maintenance.push("")
  size = size_of(4, 4)
  room = on_host(host, size)
  expect (room.used, room.reserved, room.sellable) == (3, 0, 0)
  expect room.stranded == Stranded { policy: 17 }
}

test "a thousand hosts with 15 free cores each sell no 16-core machine" {
  size = size_of(16, 16)
  room = on_hosts(List.filled(1000, host_of([(15, 99)])), size)
  expect room.machines == 0
  expect room.stranded == Stranded { fragmentation: 15_000 }
}

test "the cores add up" (fleet: List<SmallHost>, shape: SmallSize) {
  size = shape.machine_size()
  all_hosts = fleet.map(small => small.host())
  room = on_hosts(all_hosts, size)
  expect room.total == all_hosts.sum(host => host.sockets.sum(socket => socket.cores.total))
  expect room.used == all_hosts.sum(host => host.sockets.sum(socket => socket.cores.used))
  expect room.used + room.reserved + room.sellable + room.stranded.total() == room.total
}
