import ./helpers { files_of, problem_in }
import ./pins { with_pins }
import ./room

test "a host and a size are read" {
  fleet = parse_fleet(files_of(sizes: ["small,1,2,8,10"]))
  host = fleet.clusters[0].hosts[0]
  expect host.sockets.map(socket => (socket.cores.total, socket.memory.total)) == [(8, 64), (4, 32)]
  expect (host.disk.total, host.reserve_percent) == (100, 10)
  expect fleet.sizes == [MachineSize { name: "small", cores: 2, memory: 8, disk: 10, sockets: 1 }]
}

test "a cluster's hosts needn't be listed together" {
  fleet = parse_fleet(files_of(["c,west,1,1,1,0", "b,east,1,1,1,0", "a,west,1,1,1,0"]))
  expect fleet.clusters.map(
    cluster => "{cluster.name} {cluster.hosts.map(host => Text(host.name)).join("")}"
  ) == ["west ca", "east b"]
}

test "bad hosts are refused" {
  expect problem_in(files_of(["a,east,1,1,1,0", "a,west,1,1,1,0"]))
    == `hosts.csv:3: host "a" is listed twice`
  expect problem_in(files_of(["a,east,8+8,64,1,0"]))
    == "hosts.csv:2: cores and memory_mib must each have one number for every socket"
  expect problem_in(files_of(["a,east,1,1,1,101"]))
    == "hosts.csv:2: reserve_percent: must be 0 to 100"
  expect problem_in(files_of(["a,east,{each("8+", "+8", "-1", "1.5", "4294967296", "2x8")},1,1,0"]))
    == "hosts.csv:2: cores: must be whole numbers from 0 to 4294967295, joined by +"
}

test "bad sizes are refused" {
  expect problem_in(files_of(sizes: [])) == "sizes.csv:0: no size is on sale"
  expect problem_in(files_of(sizes: ["s,1,1,1,1", "s,1,2,2,2"]))
    == `sizes.csv:3: size "s" is listed twice`
  expect problem_in(files_of(sizes: ["s,1,0,1,1"])) == "sizes.csv:2: cores: must be 1 to 4294967295"
  expect problem_in(files_of(sizes: [each("s,2,3,4,1", "s,2,4,3,1", "s,2,1,4,1")]))
    == "sizes.csv:2: cores and memory_mib must divide evenly over 2 sockets"
}

test "guests use the sockets that they name" {
  fleet = parse_fleet(files_of(guests: ["g1,a,0,2,8,10", "g2,a,1+0,4+1,30+5,20"]))
  host = fleet.clusters[0].hosts[0]
  expect host.sockets.map(socket => (socket.cores.used, socket.memory.used)) == [(3, 13), (4, 30)]
  expect host.disk.used == 30
}

test "a guest that names a socket twice is charged for both parts" {
  host = parse_fleet(files_of(guests: ["g,a,0+0,2+3,8+16,10"])).clusters[0].hosts[0]
  expect host.sockets.map(socket => (socket.cores.used, socket.memory.used)) == [(5, 24), (0, 0)]
  expect host.disk.used == 10
  expect guest_problem(["g,a,1+1,3+2,1+1,1"])
    == `guests.csv:2: guest "g" uses 2 cores, but socket 1 of host "a" has only 1 left`
}

fn guest_problem(guests: [Str]) -> Text { problem_in(files_of(guests: guests)) }

test "bad guests are refused" {
  expect guest_problem(["g,a,0,1,1,1", "g,a,1,1,1,1"]) == `guests.csv:3: guest "g" is listed twice`
  expect guest_problem(["g,b,0,1,1,1"]) == `guests.csv:2: host "b" isn't in hosts.csv`
  expect guest_problem(["g,a,2,1,1,1"]) == `guests.csv:2: host "a" has no socket 2 (the first is 0)`
  expect guest_problem([each("g,a,0+1,2,1+1,1", "g,a,0+1,1+1,2,1", "g,a,0,1+1,1+1,1")])
    == "guests.csv:2: cores and memory_mib must each have one number for every socket"
}

test "guests that exceed a socket or a disk are refused" {
  expect guest_problem(["g,a,1,3,1,1", "h,a,1,2,1,1"])
    == `guests.csv:3: guest "h" uses 2 cores, but socket 1 of host "a" has only 1 left`
  expect guest_problem(["g,a,1,1,33,1"])
    == `guests.csv:2: guest "g" uses 33 MiB of memory, but socket 1 of host "a" has only 32 left`
  expect guest_problem(["g,a,1,1,1,101"])
    == `guests.csv:2: guest "g" uses 101 GiB of disk, but host "a" has only 100 left`
}

// A heading that no file's rows need, as it may be written.
table Extra | written: Str {
  note      | "note"
  padded    | " note\t"
  quoted    | `"note"`
  comma     | `"a,""b"""`
  accented  | "\u{feff}é"
  empty     | ""
  space     | " "
}

// Each extra column goes in at a place that its number picks.
fn with_extras(text: Str, extras: [(u8, Extra)]) -> Text {
  var wider = ""
  for number, line in text.lines() {
    var cells = line.split(',').map(cell => "{cell}")
    for (place, extra) in extras {
      cells.insert(Int(place) % (cells.size + 1), if number == 0 { extra.written } else { "1" })
    }

    wider.add("{cells.join(",")}\n")
  }

  wider
}

// What may come above a header, and end each line.
table Layout | above: Str       | ending: Str {
  plain      | ""               | "\n"
  marked     | "\u{feff}"       | "\r\n"
  spaced     | "\u{feff}\r\n\n" | "\n"
}

fn laid_out(input: Files, layout: Layout, extras: [(u8, Extra)]) -> Files {
  texts = [input.hosts, input.guests, input.maintenance, input.sizes].map(
    text => layout.above + with_extras(text, extras).replace("\n", layout.ending)
  )
  Files { hosts: texts[0], guests: texts[1], maintenance: texts[2], sizes: texts[3] }
}

test "extra columns change no fleet and no problem, whatever their headings" (
  extras: List<(u8, Extra)>,
  layout: Layout,
) {
  detail = each(Detail.all)
  good = Files { ..with_pins(["yes", "no"]), maintenance: "host,reason\na,fan\n" }
  expect parse_fleet(laid_out(good, layout, extras), detail) == parse_fleet(good, detail)

  for bad in [
    files_of(["a,east,1,1,1,0", "a,west,1,1,1,0"]),
    files_of(sizes: ["s,1,0,1,1"]),
    files_of(guests: ["g,a,0,1,1,1,1"]),
    files_of(marks: ["a,\"", "a,\""]),
    Files { ..good, maintenance: "host,why\n" },
  ] {
    expect problem_in(laid_out(bad, layout, extras), detail)
      == problem_in(laid_out(bad, layout, []), detail)
  }
}

// Repeats one of the file's columns, after two extra ones.
fn with_repeat(text: Str, column: Int) -> Text {
  lines = text.lines()
  var wider = "{lines[0]},note,note, {lines[0].split(',').list()[column]}\n"
  for line in lines[1..] { wider.add("{line},,,{line.split(',').list()[column]}\n") }
  wider
}

test "a column that is read is refused if it's there twice" {
  detail = each(Detail.all)
  input = files_of(guests: each([], ["g,a,0,1,1,1"]))
  twice = "1: two columns have the same name"
  for column in 0..6 {
    expect problem_in(Files { ..input, hosts: with_repeat(input.hosts, column) }, detail)
      == "hosts.csv:{twice}"
    expect problem_in(Files { ..input, guests: with_repeat(input.guests, column) }, detail)
      == "guests.csv:{twice}"
  }

  for column in 0..2 {
    maintenance = with_repeat(input.maintenance, column)
    expect problem_in(Files { ..input, maintenance }, detail) == "maintenance.csv:{twice}"
  }

  for column in 0..5 {
    expect problem_in(Files { ..input, sizes: with_repeat(input.sizes, column) }, detail)
      == "sizes.csv:{twice}"
  }
}

test "a host may have several marks, and a mark needs no reason" {
  fleet = parse_fleet(files_of(marks: ["a,", "a,bad fan"]))
  expect fleet.clusters[0].hosts[0].maintenance == ["", "bad fan"]
}

expect problem_in(files_of(marks: ["A,fan"])) == `maintenance.csv:2: host "A" isn't in hosts.csv`

expect problem_in(Files { ..files_of(), guests: "" })
  == `guests.csv:0: the header has no column "guest"`

test "the largest numbers are counted exactly" {
  most = 4_294_967_295
  four = "{most}+{most}+{most}+{most}"
  fleet = parse_fleet(files_of(["a,east,{four},{four},{most},1"], sizes: [
    "tiny,1,1,1,0",
    "vast,3,{most},{most},1",
  ]))
  tiny = room.on_hosts(fleet.clusters[0].hosts, fleet.sizes[0])
  expect (tiny.machines, tiny.reserved) == (17_008_070_488, 171_798_692)
  expect room.on_hosts(fleet.clusters[0].hosts, fleet.sizes[1]).machines == 3
}

test "one damaged byte gives a fleet or a located error, and never a panic" {
  intact =
    files_of(guests: ["g,a,1+0,4+1,30+5,20"], marks: each([], ["a,fan"]), sizes: ["small,1,2,8,10"])

  for byte in ["", "0", "9", "+", "-", ",", "\"", "\n", " ", "é"] {
    for text in damaged(intact.hosts, byte) { assess(Files { ..intact, hosts: text }) }
    for text in damaged(intact.guests, byte) { assess(Files { ..intact, guests: text }) }
    for text in damaged(intact.maintenance, byte) { assess(Files { ..intact, maintenance: text }) }
    for text in damaged(intact.sizes, byte) { assess(Files { ..intact, sizes: text }) }
  }
}

fn damaged(text: Str, replacement: Str) -> List<Text> {
  List.filled_by(text.size, at => "{text[..at]}{replacement}{text[at + 1..]}")
}

fn assess(input: Files) {
  fleet = parse_fleet(input) catch e {
    expect e.file.ends_with(".csv") and not e.message.is_blank()
    return
  }

  for cluster in fleet.clusters {
    for size in fleet.sizes { _ = room.on_hosts(cluster.hosts, size) }
  }
}

const cut_short =
  "the last line has no line ending, so the file may be cut short: add a line ending if it's whole"

test "a file that stops anywhere inside a line is said to be cut there" {
  whole = files_of(
    hosts: ["a,east,8+4,64+32,100,10", "", `b,"far, west",1,1,1,100`],
    guests: ["g,a,1+0,4+1,30+5,20", ",,,,,", "h,a,0,1,1,10"],
    marks: [`a,"2"" disk"`, "b,fan"],
    sizes: ["small,1,2,8,10", "large,2,8,64,100"],
  )

  expect problem_in(whole) == "accepted"
  for (line, text) in cuts(whole.hosts) {
    expect problem_in(Files { ..whole, hosts: text }) == "hosts.csv:{line}: {cut_short}"
  }

  for (line, text) in cuts(whole.guests) {
    expect problem_in(Files { ..whole, guests: text }) == "guests.csv:{line}: {cut_short}"
  }

  for (line, text) in cuts(whole.maintenance) {
    expect problem_in(Files { ..whole, maintenance: text }) == "maintenance.csv:{line}: {cut_short}"
  }

  for (line, text) in cuts(whole.sizes) {
    expect problem_in(Files { ..whole, sizes: text }) == "sizes.csv:{line}: {cut_short}"
  }
}

// Every start of the text that stops inside a line, with either line ending, and that line's
// number.
fn cuts(text: Str) -> List<(Int, Text)> {
  var found = List<(Int, Text)>()
  for ending in ["\n", "\r\n"] {
    var above = ""
    for at, line in text.lines() {
      ended = "{line}{ending}"
      for size in 1..ended.size { found.push((at + 1, "{above}{ended[..size]}")) }
      above.add(ended)
    }
  }

  found
}
