import ./helpers { host_of }

test "a pool can be filled but not overfilled" {
  var pool = Pool(8)
  pool.occupy(5, :cores)
  expect pool.occupy(4, :cores) fails Overcommitted { resource: :cores, wanted: 4, free: 3 }
  pool.occupy(3, :cores)
  expect pool.free() == 0
}

test "a supply covers all sockets, and its reserve rounds up" {
  var host = host_of([(32, 100), (32, 50)], reserve: 10)
  host.sockets[1].cores.occupy(4, :cores)
  expect host.supply(:cores) == Supply { total: 64, free: 60, reserve: 7 }
  expect host.supply(:cores).available() == 53
  expect host.supply(:memory) == Supply { total: 150, free: 150, reserve: 15 }
  expect host.supply(:disk) == Supply { total: 1000, free: 1000, reserve: 100 }
}

test "a host is short of its reserve once guests reach into it" {
  var host = host_of([(32, 100)], reserve: 10)
  host.disk.occupy(900, :disk)
  expect not host.is_short_of_reserve()
  host.disk.occupy(1, :disk)
  expect host.is_short_of_reserve()
  expect host.supply(:disk).available() == 0
}
