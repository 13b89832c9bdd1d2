// A slow, plain version of the whole program, written from README.md, NOTES.md and the tickets.
// It shares no code with the real one, and has to stay that way.
import random { Rng }

// A host's numbers are its totals, and a guest's and a size's are what they use.
data Host {
  name: Text,
  cluster: Text,
  cores: List<Int>,
  memory: List<Int>,
  disk: Int,
  percent: Int,
}

data Guest {
  host: Text,
  sockets: List<Int>,
  cores: List<Int>,
  memory: List<Int>,
  disk: Int,
  pin: Text = "",
}

data Shape { name: Text, sockets: Int, cores: Int, memory: Int, disk: Int }
pub type Model { hosts: List<Host>, guests: List<Guest>, marked: List<Text>, sizes: List<Shape> }

// Draws a small fleet. Now and then its guests exceed a host, or name a socket or a host that
// isn't there, or a name has a slip in case.
pub fn draw(edit rng: Rng) -> Model {
  hosts = List.filled_by(1 + rng.below(5), number => {
    sockets = 1 + rng.below(3)
    Host {
      name: if rng.chance(0.02) { "H9" } else { "h{9 - number}" },
      cluster: if rng.chance(0.04) { "East" } else { ["west", "east", "Z"][rng.below(3)] },
      cores: List.filled_by(sockets, _ => 2 + rng.below(6)),
      memory: List.filled_by(sockets, _ => 2 + rng.below(8)),
      disk: 1 + rng.below(9),
      percent: [0, 0, 10, 25, 50, 100][rng.below(6)],
    }
  })

  guests = List.filled_by(rng.below(5), _ => {
    host = hosts[rng.below(hosts.size)]
    parts = 1 + rng.below(2)
    Guest {
      host: if rng.chance(0.02) { "nowhere" } else { host.name },
      sockets: List.filled_by(parts, _ => rng.below(host.cores.size + Int(rng.chance(0.05)))),
      cores: List.filled_by(parts, _ => rng.below(3)),
      memory: List.filled_by(parts, _ => rng.below(3)),
      disk: rng.below(3),
    }
  })

  marked = List
    .filled_by(rng.below(3), _ => hosts[rng.below(hosts.size)].name)
    .filter(_ => rng.chance(0.5))
  sizes = ["b", "a"].map(name => {
    sockets = 1 + rng.below(3)
    Shape {
      name,
      sockets,
      cores: sockets * (1 + rng.below(3)),
      memory: sockets * (1 + rng.below(3)),
      disk: rng.below(4),
    }
  })

  Model { hosts, guests, marked, sizes }
}

// Each file's name and text.
pub fn Model.files(self) -> List<(Text, Text)> {
  var hosts = "host,cluster,cores,memory_mib,disk_gib,reserve_percent\n"
  for h in @hosts {
    hosts.add(
      "{h.name},{h.cluster},{joined(h.cores, "+")},{joined(h.memory, "+")},{h.disk},{h.percent}\n"
    )
  }

  var guests = "guest,host,socket,cores,memory_mib,disk_gib,pinned\n"
  for at, g in @guests {
    parts = [g.sockets, g.cores, g.memory].map(numbers => joined(numbers, "+")).join(",")
    guests.add("g{at},{g.host},{parts},{g.disk},{g.pin}\n")
  }

  var sizes = "size,sockets,cores,memory_mib,disk_gib\n"
  for s in @sizes {
    sizes.add("{s.name},{s.sockets},{s.cores},{s.memory},{s.disk}\n")
  }

  marks = "host,reason\n" + @marked.map(name => "{name},\n").join("")
  [("hosts.csv", hosts), ("guests.csv", guests), ("maintenance.csv", marks), ("sizes.csv", sizes)]
}

fn joined(numbers: [Int], separator: Str) -> Text { numbers.map(n => "{n}").join(separator) }

// The file that has to be refused, if there is one.
pub fn Model.bad_file(self) -> Text? {
  if not @has_valid_hosts() { return "hosts.csv" }
  if not @has_valid_guests() { return "guests.csv" }
  none
}

// The drawn names are all ASCII.
fn Model.has_valid_hosts(self) -> Bool {
  @hosts.all(host => {
    @hosts.count(other => other.name.lower_ascii() == host.name.lower_ascii()) == 1
      and @hosts.all(
        other => other.cluster == host.cluster
          or other.cluster.lower_ascii() != host.cluster.lower_ascii()
      )
  })
}

fn Model.has_valid_guests(self) -> Bool {
  @guests.all(
    guest => @hosts.any(
      host => host.name == guest.host and guest.sockets.all(at => at < host.cores.size)
    )
  ) and @hosts.all(host => is_possible(@free(host), :disk))
}

data Free { cores: List<Int>, memory: List<Int>, disk: Int }

fn Model.free(self, host: Host) -> Free {
  var free = Free { cores: host.cores, memory: host.memory, disk: host.disk }
  for guest in @guests.filter(guest => guest.host == host.name) {
    free.disk -= guest.disk
    for part, at in guest.sockets {
      free.cores[at] -= guest.cores[part]
      free.memory[at] -= guest.memory[part]
    }
  }

  free
}

// The last thing that a search minds. It minds those before it too.
type Stage = cores | memory | disk | reserve

fn is_possible(free: Free, stage: Stage) -> Bool {
  free.cores.all(n => n >= 0)
    and (stage == :cores or free.memory.all(n => n >= 0))
    and (stage is :cores | :memory or free.disk >= 0)
}

fn has_reserve(host: Host, free: Free, minds_disk: Bool) -> Bool {
  100 * free.cores.sum() >= host.percent * host.cores.sum()
    and 100 * free.memory.sum() >= host.percent * host.memory.sum()
    and (not minds_disk or 100 * free.disk >= host.percent * host.disk)
}

// Starts one machine after another, on every set of sockets. A set is a bit mask.
fn search(host: Host, free: Free, size: Shape, stage: Stage, first_set: Int = 1) -> Int {
  var best = 0
  for set in first_set..(1 << host.cores.size) {
    chosen = List.filled_by(host.cores.size, at => at).filter(at => ((set >> at) & 1) == 1)
    if chosen.size != size.sockets { continue }
    var left = Free { ..free, disk: free.disk - size.disk }
    for at in chosen {
      left.cores[at] -= size.cores / size.sockets
      left.memory[at] -= size.memory / size.sockets
    }

    if is_possible(left, stage) and (stage != :reserve or has_reserve(host, left, size.disk > 0)) {
      best = max(best, 1 + search(host, left, size, stage, set))
    }
  }

  best
}

const columns = "machines,total,used,reserved,sellable,stranded,fragmentation,memory,disk,policy"

// A host's numbers, in the order of `columns`. Its free cores are labeled one at a time.
fn Model.counts(self, host: Host, size: Shape) -> List<Int> {
  free = @free(host)
  total = host.cores.sum()
  free_cores = free.cores.sum()
  if @marked.has(host.name) {
    return [0, total, total - free_cores, 0, 0, free_cores, 0, 0, 0, free_cores]
  }

  most = Stage.all.map(stage => search(host, free, size, stage))
  var reserved = 0, sellable = 0, stranded = [0; 4]
  for core in reverse 0..free_cores {
    if 100 * reserved < host.percent * total {
      reserved += 1
    } else if most.find_where(machines => core >= machines * size.cores) is some(reason) {
      stranded[reason] += 1
    } else {
      sellable += 1
    }
  }

  [
    most[3],
    total,
    total - free_cores,
    reserved,
    sellable,
    stranded.sum(),
    stranded[0],
    stranded[1],
    stranded[2],
    stranded[3],
  ]
}

fn Model.note(self, host: Host) -> Text {
  if @marked.has(host.name) { return "maintenance" }
  if has_reserve(host, @free(host), true) { "" } else { "reserve is short" }
}

fn added(rows: [List<Int>]) -> List<Int> {
  List.filled_by(10, column => rows.sum(row => row[column]))
}

// The lines of each report, as CSV.
pub data Reports { sizes: List<Text>, clusters: List<Text>, hosts: List<Text> }

pub fn Model.reports(self) -> Reports {
  var reports = Reports {
    sizes: ["size,{columns}"],
    clusters: ["size,rank,cluster,{columns}"],
    hosts: ["size,cluster,host,{columns},note"],
  }

  for size in @sizes {
    var totals = List<(Text, List<Int>)>()
    for cluster, members in @hosts.group_by(host => host.cluster) {
      rows = members.map(host => @counts(host, size))
      totals.push((cluster, added(rows)))
      for at, host in members {
        reports.hosts.push(
          "{size.name},{cluster},{host.name},{joined(rows[at], ",")},{@note(host)}"
        )
      }
    }

    totals.sort_by(total => (-total.1[0], total.0))
    for at, total in totals {
      reports.clusters.push("{size.name},{at + 1},{total.0},{joined(total.1, ",")}")
    }

    reports.sizes.push("{size.name},{joined(added(totals.map(total => total.1)), ",")}")
  }

  reports
}

// The opening lines that depend on the fleet.
pub fn Model.opening(self) -> Text {
  free = @hosts.sum(host => @free(host).cores.sum())
  total = @hosts.sum(host => host.cores.sum())
  short = @hosts.count(host => @note(host) == "reserve is short")
  first = "Free cores: {free} of {total}, on {@hosts.size.with_noun("host", "hosts")}.\n"
  if short == 0 { return first }
  "{first}Guests already use part of the reserve on {short.with_noun("host", "hosts")}.\n"
}

// Draws a valid fleet that has many guests to move. Its first size, "b", is the one to plan for.
pub fn draw_crowded(edit rng: Rng) -> Model {
  hosts = List.filled_by(3 + rng.below(5), number => {
    sockets = 1 + rng.below(3)
    Host {
      name: "h{9 - number}",
      cluster: ["west", "west", "east"][rng.below(3)],
      cores: List.filled_by(sockets, _ => 4 + rng.below(5)),
      memory: List.filled_by(sockets, _ => 4 + rng.below(7)),
      disk: 4 + rng.below(9),
      percent: [0, 0, 0, 10, 25][rng.below(5)],
    }
  })

  sizes = ["b", "a"].map(name => {
    sockets = 1 + rng.below(2)
    Shape {
      name,
      sockets,
      cores: sockets * (2 + rng.below(5)),
      memory: sockets * (1 + rng.below(5)),
      disk: rng.below(4),
    }
  })

  marked = hosts.filter(_ => rng.chance(0.1)).map(host => host.name)
  var fleet = Model { hosts, guests: [], marked, sizes }
  for _ in 0..hosts.size * (2 + rng.below(4)) {
    host = hosts[rng.below(hosts.size)]
    parts = [1, 1, 1, 2, 3][rng.below(5)]
    fleet.guests.push(Guest {
      host: host.name,
      sockets: List.filled_by(parts, _ => rng.below(host.cores.size)),
      cores: List.filled_by(parts, _ => [0, 1, 1, 1, 2, 3][rng.below(6)]),
      memory: List.filled_by(parts, _ => rng.below(3)),
      disk: rng.below(3),
      pin: ["", "", "", "", "no", "no", "yes"][rng.below(7)],
    })

    if not fleet.has_valid_guests() { _ = fleet.guests.pop() }
  }

  fleet
}

// `guest` is a position in guests.csv.
pub data Move { guest: Int, to: Text, sockets: List<Int> }

pub fn Model.after(self, moves: [Move]) -> Model {
  var fleet = copy self
  for move in moves {
    fleet.guests[move.guest].host = move.to
    fleet.guests[move.guest].sockets = move.sockets
  }

  fleet
}

fn Model.sells(self, host: Host) -> Int {
  if @marked.has(host.name) { 0 } else { search(host, @free(host), @sizes[0], :reserve) }
}

// The move of a guest to this host, if the host can take it.
fn Model.move_to(self, host: Host, at: Int) -> Move? {
  guest = @guests[at]
  free = @free(host)
  parts = List.filled_by(guest.sockets.size, part => part)
  var sockets = List.filled(parts.size, -1)
  for part in parts {
    if sockets[part] >= 0 { continue }
    group = parts.filter(other => guest.sockets[other] == guest.sockets[part])
    open = List.filled_by(host.cores.size, socket => socket).filter(socket => {
      not sockets.has(socket)
        and free.cores[socket] >= group.sum(other => guest.cores[other])
        and free.memory[socket] >= group.sum(other => guest.memory[other])
    })

    tightest = try open.min_by(socket => (free.cores[socket], socket))
    for other in group { sockets[other] = tightest }
  }

  move = Move { guest: at, to: host.name, sockets }
  moved = @after([move])
  if is_possible(moved.free(host), :disk)
      and not moved.is_in_reserve(at)
      and moved.sells(host) == @sells(host) {
    return move
  }

  none
}

// Whether the guest's host is short of its reserve of something that the guest uses.
pub fn Model.is_in_reserve(self, at: Int) -> Bool {
  guest = @guests[at]
  @hosts.any(host => {
    free = @free(host)
    host.name == guest.host
      and ((guest.cores.sum() > 0 and 100 * free.cores.sum() < host.percent * host.cores.sum())
        or (guest.memory.sum() > 0 and 100 * free.memory.sum() < host.percent * host.memory.sum())
        or (guest.disk > 0 and 100 * free.disk < host.percent * host.disk))
  })
}

// The moves of one step, which are none if it fails. `hosts` are those in service.
fn Model.step(self, source: Host, hosts: [Host], moved: [Int]) -> List<Move> {
  order = List
    .filled_by(@guests.size, at => at)
    .filter(
      at => @guests[at].host == source.name and @guests[at].pin != "yes" and not moved.has(at)
    )
    .sorted_by(at => (-@guests[at].cores.sum(), -@guests[at].memory.sum(), at))
  before = @sells(source)
  var moves = List<Move>()
  for at in order {
    now = @after(moves)
    if now.sells(source) > before { break }
    takers = hosts
      .filter(host => host.cluster == source.cluster and host.name != source.name)
      .sorted_by(host => now.free(host).cores.sum())
    if takers.filter_map(host => now.move_to(host, at)).first() is some(move) { moves.push(move) }
  }

  if @after(moves).sells(source) <= before { return [] }
  for at in reverse 0..moves.size {
    others = moves[..at] + moves[at + 1..]
    if @after(others).sells(source) > before { moves = others }
  }

  moves
}

// The rows of a plan as CSV, and each size's count before and after it.
pub data Outcome { rows: List<Text>, machines: Int, pinned: Int, changes: List<Text> }

pub fn Model.plan(self, want: Int?, cluster: Text?, max_moves: Int?) -> Outcome {
  listed = @hosts
    .group_by(host => host.cluster)
    .values()
    .flat_map(members => members)
    .filter(host => cluster is none or cluster == host.cluster)
  hosts = listed.filter(host => not @marked.has(host.name))
  var now = copy self, waiting = copy hosts, moved = List<Int>(), rows = List<Text>(), steps = 0
  while not waiting.is_empty() {
    if want is some(enough) and hosts.sum(host => now.sells(host)) >= enough { break }
    source = waiting.sorted_by(host => -now.counts(host, @sizes[0])[5])[0]
    moves = now.step(source, hosts, moved)
    if max_moves is some(most) and rows.size + moves.size > most { break }
    if moves.is_empty() { waiting.retain(host => host != source) } else { steps += 1 }
    for move in moves {
      now = now.after([move])
      moved.push(move.guest)
      guest = @guests[move.guest]
      route = "{source.cluster},{source.name},{move.to},{joined(move.sockets, "+")}"
      machines = hosts.sum(host => now.sells(host))
      rows.push("{steps},g{move.guest},{guest.cores.sum()},{guest.memory.sum()},{route},{machines}")
    }
  }

  Outcome {
    rows,
    machines: hosts.sum(host => now.sells(host)),
    pinned: @guests.count(
      guest => guest.pin == "yes" and listed.any(host => host.name == guest.host)
    ),
    changes: @sizes.map(size => {
      counts = [self, now].map(fleet => hosts.sum(host => fleet.counts(host, size)[0]))
      "{size.name},{joined(counts, ",")}"
    }),
  }
}

// The length of the first step that the plan has without its limit, and lacks with it.
pub fn Model.step_left_out(self, want: Int?, cluster: Text?, max_moves: Int?) -> Int? {
  steps = @plan(want, cluster, none).rows.map(row => "{row.cut(',').0}")
  first = try steps.get(try max_moves)
  steps.count(step => step == first)
}

pub fn Model.last_cluster(self) -> Text { @hosts[@hosts.size - 1].cluster }

// The guest isn't pinned, and goes from one host in service to another of the same cluster.
pub fn Model.may_make(self, move: Move) -> Bool {
  guest = @guests[move.guest]
  ends = @hosts.filter(host => host.name == guest.host or host.name == move.to)
  guest.pin != "yes"
    and ends.size == 2
    and ends[0].cluster == ends[1].cluster
    and not ends.any(host => @marked.has(host.name))
}
