fn files(host_rows: Str = "a,east,8+4,64+32,100,10", size_rows: Str = "small,1,2,8,10") -> Files {
  Files {
    hosts: "host,cluster,cores,memory_mib,disk_gib,reserve_percent\n{host_rows}",
    sizes: "size,sockets,cores,memory_mib,disk_gib\n{size_rows}",
  }
}

fn problem_in(input: Files) -> Text {
  _ = parse_fleet(input) catch e { return "{e.file}:{e.line else 0}: {e.message}" }
  "accepted"
}

test "a host and a size are read" {
  fleet = parse_fleet(files())
  host = fleet.clusters[0].hosts[0]
  expect host.sockets.map(socket => (socket.cores.total, socket.memory.total)) == [(8, 64), (4, 32)]
  expect (host.disk.total, host.reserve_percent) == (100, 10)
  expect fleet.sizes == [MachineSize { name: "small", cores: 2, memory: 8, disk: 10, sockets: 1 }]
}

test "a cluster's hosts needn't be listed together" {
  fleet = parse_fleet(files("c,west,1,1,1,0\nb,east,1,1,1,0\na,west,1,1,1,0"))
  expect fleet.clusters.map(
    cluster => "{cluster.name} {cluster.hosts.map(host => host.name).join("")}"
  ) == ["west ca", "east b"]
}

test "bad hosts are refused" {
  expect problem_in(files("a,east,1,1,1,0\na,west,1,1,1,0"))
    == `hosts.csv:3: host "a" is listed twice`
  expect problem_in(files("a,east,8+8,64,1,0"))
    == "hosts.csv:2: cores and memory_mib must each have one number for every socket"
  expect problem_in(files("a,east,1,1,1,101")) == "hosts.csv:2: reserve_percent: must be 0 to 100"
  expect problem_in(files("a,east,{each("8+", "+8", "-1", "1.5", "4294967296", "2x8")},1,1,0"))
    == "hosts.csv:2: cores: must be whole numbers from 0 to 4294967295, joined by +"
}

test "bad sizes are refused" {
  expect problem_in(files(size_rows: "")) == "sizes.csv:0: no size is on sale"
  expect problem_in(files(size_rows: "s,1,1,1,1\ns,1,2,2,2"))
    == `sizes.csv:3: size "s" is listed twice`
  expect problem_in(files(size_rows: "s,1,0,1,1")) == "sizes.csv:2: cores: must be 1 to 4294967295"
  expect problem_in(files(size_rows: each("s,2,3,4,1", "s,2,4,3,1", "s,2,1,4,1")))
    == "sizes.csv:2: cores and memory_mib must divide evenly over 2 sockets"
}
