import ./helpers { files_of, problem_in }
import ./room

test "a host and a size are read" {
  fleet = parse_fleet(files_of(sizes: ["small,1,2,8,10"]))
  host = fleet.clusters[0].hosts[0]
  expect host.sockets.map(socket => (socket.cores.total, socket.memory.total)) == [(8, 64), (4, 32)]
  expect (host.disk.total, host.reserve_percent) == (100, 10)
  expect fleet.sizes == [MachineSize { name: "small", cores: 2, memory: 8, disk: 10, sockets: 1 }]
}

test "a cluster's hosts needn't be listed together" {
  fleet = parse_fleet(files_of(["c,west,1,1,1,0", "b,east,1,1,1,0", "a,west,1,1,1,0"]))
  expect fleet.clusters.map(
    cluster => "{cluster.name} {cluster.hosts.map(host => Text(host.name)).join("")}"
  ) == ["west ca", "east b"]
}

test "bad hosts are refused" {
  expect problem_in(files_of(["a,east,1,1,1,0", "a,west,1,1,1,0"]))
    == `hosts.csv:3: host "a" is listed twice`
  expect problem_in(files_of(["a,east,8+8,64,1,0"]))
    == "hosts.csv:2: cores and memory_mib must each have one number for every socket"
  expect problem_in(files_of(["a,east,1,1,1,101"]))
    == "hosts.csv:2: reserve_percent: must be 0 to 100"
  expect problem_in(files_of(["a,east,{each("8+", "+8", "-1", "1.5", "4294967296", "2x8")},1,1,0"]))
    == "hosts.csv:2: cores: must be whole numbers from 0 to 4294967295, joined by +"
}

test "bad sizes are refused" {
  expect problem_in(files_of(sizes: [])) == "sizes.csv:0: no size is on sale"
  expect problem_in(files_of(sizes: ["s,1,1,1,1", "s,1,2,2,2"]))
    == `sizes.csv:3: size "s" is listed twice`
  expect problem_in(files_of(sizes: ["s,1,0,1,1"])) == "sizes.csv:2: cores: must be 1 to 4294967295"
  expect problem_in(files_of(sizes: [each("s,2,3,4,1", "s,2,4,3,1", "s,2,1,4,1")]))
    == "sizes.csv:2: cores and memory_mib must divide evenly over 2 sockets"
}

test "guests use the sockets that they name" {
  fleet = parse_fleet(files_of(guests: ["g1,a,0,2,8,10", "g2,a,1+0,4+1,30+5,20"]))
  host = fleet.clusters[0].hosts[0]
  expect host.sockets.map(socket => (socket.cores.used, socket.memory.used)) == [(3, 13), (4, 30)]
  expect host.disk.used == 30
}

test "a guest that names a socket twice is charged for both parts" {
  host = parse_fleet(files_of(guests: ["g,a,0+0,2+3,8+16,10"])).clusters[0].hosts[0]
  expect host.sockets.map(socket => (socket.cores.used, socket.memory.used)) == [(5, 24), (0, 0)]
  expect host.disk.used == 10
  expect guest_problem(["g,a,1+1,3+2,1+1,1"])
    == `guests.csv:2: guest "g" uses 2 cores, but socket 1 of host "a" has only 1 left`
}

fn guest_problem(guests: [Str]) -> Text { problem_in(files_of(guests: guests)) }

test "bad guests are refused" {
  expect guest_problem(["g,a,0,1,1,1", "g,a,1,1,1,1"]) == `guests.csv:3: guest "g" is listed twice`
  expect guest_problem(["g,b,0,1,1,1"]) == `guests.csv:2: host "b" isn't in hosts.csv`
  expect guest_problem(["g,a,2,1,1,1"]) == `guests.csv:2: host "a" has no socket 2 (the first is 0)`
  expect guest_problem([each("g,a,0+1,2,1+1,1", "g,a,0+1,1+1,2,1", "g,a,0,1+1,1+1,1")])
    == "guests.csv:2: cores and memory_mib must each have one number for every socket"
}

test "guests that exceed a socket or a disk are refused" {
  expect guest_problem(["g,a,1,3,1,1", "h,a,1,2,1,1"])
    == `guests.csv:3: guest "h" uses 2 cores, but socket 1 of host "a" has only 1 left`
  expect guest_problem(["g,a,1,1,33,1"])
    == `guests.csv:2: guest "g" uses 33 MiB of memory, but socket 1 of host "a" has only 32 left`
  expect guest_problem(["g,a,1,1,1,101"])
    == `guests.csv:2: guest "g" uses 101 GiB of disk, but host "a" has only 100 left`
}

test "a host may have several marks, and a mark needs no reason" {
  fleet = parse_fleet(files_of(marks: ["a,", "a,bad fan"]))
  expect fleet.clusters[0].hosts[0].maintenance == ["", "bad fan"]
}

expect problem_in(files_of(marks: ["A,fan"])) == `maintenance.csv:2: host "A" isn't in hosts.csv`

expect problem_in(Files { ..files_of(), guests: "" })
  == `guests.csv:0: the header has no column "guest"`

test "the largest numbers are counted exactly" {
  most = 4_294_967_295
  four = "{most}+{most}+{most}+{most}"
  fleet = parse_fleet(files_of(["a,east,{four},{four},{most},1"], sizes: [
    "tiny,1,1,1,0",
    "vast,3,{most},{most},1",
  ]))
  tiny = room.on_hosts(fleet.clusters[0].hosts, fleet.sizes[0])
  expect (tiny.machines, tiny.reserved) == (17_008_070_488, 171_798_692)
  expect room.on_hosts(fleet.clusters[0].hosts, fleet.sizes[1]).machines == 3
}

test "one damaged byte gives a fleet or a located error, and never a panic" {
  intact =
    files_of(guests: ["g,a,1+0,4+1,30+5,20"], marks: each([], ["a,fan"]), sizes: ["small,1,2,8,10"])

  for byte in ["", "0", "9", "+", "-", ",", "\"", "\n", " ", "é"] {
    for text in damaged(intact.hosts, byte) { assess(Files { ..intact, hosts: text }) }
    for text in damaged(intact.guests, byte) { assess(Files { ..intact, guests: text }) }
    for text in damaged(intact.maintenance, byte) { assess(Files { ..intact, maintenance: text }) }
    for text in damaged(intact.sizes, byte) { assess(Files { ..intact, sizes: text }) }
  }
}

fn damaged(text: Str, replacement: Str) -> List<Text> {
  List.filled_by(text.size, at => "{text[..at]}{replacement}{text[at + 1..]}")
}

fn assess(input: Files) {
  fleet = parse_fleet(input) catch e {
    expect e.file.ends_with(".csv") and not e.message.is_blank()
    return
  }

  for cluster in fleet.clusters {
    for size in fleet.sizes { _ = room.on_hosts(cluster.hosts, size) }
  }
}
