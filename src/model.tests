// A slow, plain version of the whole program, written from README.md and NOTES.md. It shares no
// code with the real one, and has to stay that way.
import random { Rng }

// A host's numbers are its totals, and a guest's and a size's are what they use.
data Host {
  name: Text,
  cluster: Text,
  cores: List<Int>,
  memory: List<Int>,
  disk: Int,
  percent: Int,
}

data Guest { host: Text, sockets: List<Int>, cores: List<Int>, memory: List<Int>, disk: Int }
data Shape { name: Text, sockets: Int, cores: Int, memory: Int, disk: Int }
pub type Model { hosts: List<Host>, guests: List<Guest>, marked: List<Text>, sizes: List<Shape> }

// Draws a small fleet. Now and then its guests exceed a host, or name a socket or a host that
// isn't there, or a name has a slip in case.
pub fn draw(edit rng: Rng) -> Model {
  hosts = List.filled_by(1 + rng.below(5), number => {
    sockets = 1 + rng.below(3)
    Host {
      name: if rng.chance(0.02) { "H9" } else { "h{9 - number}" },
      cluster: if rng.chance(0.04) { "East" } else { ["west", "east", "Z"][rng.below(3)] },
      cores: List.filled_by(sockets, _ => 2 + rng.below(6)),
      memory: List.filled_by(sockets, _ => 2 + rng.below(8)),
      disk: 1 + rng.below(9),
      percent: [0, 0, 10, 25, 50, 100][rng.below(6)],
    }
  })

  guests = List.filled_by(rng.below(5), _ => {
    host = hosts[rng.below(hosts.size)]
    parts = 1 + rng.below(2)
    Guest {
      host: if rng.chance(0.02) { "nowhere" } else { host.name },
      sockets: List.filled_by(parts, _ => rng.below(host.cores.size + Int(rng.chance(0.05)))),
      cores: List.filled_by(parts, _ => rng.below(3)),
      memory: List.filled_by(parts, _ => rng.below(3)),
      disk: rng.below(3),
    }
  })

  marked = List
    .filled_by(rng.below(3), _ => hosts[rng.below(hosts.size)].name)
    .filter(_ => rng.chance(0.5))
  sizes = ["b", "a"].map(name => {
    sockets = 1 + rng.below(3)
    Shape {
      name,
      sockets,
      cores: sockets * (1 + rng.below(3)),
      memory: sockets * (1 + rng.below(3)),
      disk: rng.below(4),
    }
  })

  Model { hosts, guests, marked, sizes }
}

// Each file's name and text.
pub fn Model.files(self) -> List<(Text, Text)> {
  var hosts = "host,cluster,cores,memory_mib,disk_gib,reserve_percent\n"
  for h in @hosts {
    hosts.add(
      "{h.name},{h.cluster},{joined(h.cores, "+")},{joined(h.memory, "+")},{h.disk},{h.percent}\n"
    )
  }

  var guests = "guest,host,socket,cores,memory_mib,disk_gib\n"
  for at, g in @guests {
    parts = [g.sockets, g.cores, g.memory].map(numbers => joined(numbers, "+")).join(",")
    guests.add("g{at},{g.host},{parts},{g.disk}\n")
  }

  var sizes = "size,sockets,cores,memory_mib,disk_gib\n"
  for s in @sizes {
    sizes.add("{s.name},{s.sockets},{s.cores},{s.memory},{s.disk}\n")
  }

  marks = "host,reason\n" + @marked.map(name => "{name},\n").join("")
  [("hosts.csv", hosts), ("guests.csv", guests), ("maintenance.csv", marks), ("sizes.csv", sizes)]
}

fn joined(numbers: [Int], separator: Str) -> Text { numbers.map(n => "{n}").join(separator) }

// The file that has to be refused, if there is one.
pub fn Model.bad_file(self) -> Text? {
  if not @has_valid_hosts() { return "hosts.csv" }
  if not @has_valid_guests() { return "guests.csv" }
  none
}

// The drawn names are all ASCII.
fn Model.has_valid_hosts(self) -> Bool {
  @hosts.all(host => {
    @hosts.count(other => other.name.lower_ascii() == host.name.lower_ascii()) == 1
      and @hosts.all(
        other => other.cluster == host.cluster
          or other.cluster.lower_ascii() != host.cluster.lower_ascii()
      )
  })
}

fn Model.has_valid_guests(self) -> Bool {
  @guests.all(
    guest => @hosts.any(
      host => host.name == guest.host and guest.sockets.all(at => at < host.cores.size)
    )
  ) and @hosts.all(host => is_possible(@free(host), :disk))
}

data Free { cores: List<Int>, memory: List<Int>, disk: Int }

fn Model.free(self, host: Host) -> Free {
  var free = Free { cores: host.cores, memory: host.memory, disk: host.disk }
  for guest in @guests.filter(guest => guest.host == host.name) {
    free.disk -= guest.disk
    for part, at in guest.sockets {
      free.cores[at] -= guest.cores[part]
      free.memory[at] -= guest.memory[part]
    }
  }

  free
}

// The last thing that a search minds. It minds those before it too.
type Stage = cores | memory | disk | reserve

fn is_possible(free: Free, stage: Stage) -> Bool {
  free.cores.all(n => n >= 0)
    and (stage == :cores or free.memory.all(n => n >= 0))
    and (stage is :cores | :memory or free.disk >= 0)
}

fn has_reserve(host: Host, free: Free, minds_disk: Bool) -> Bool {
  100 * free.cores.sum() >= host.percent * host.cores.sum()
    and 100 * free.memory.sum() >= host.percent * host.memory.sum()
    and (not minds_disk or 100 * free.disk >= host.percent * host.disk)
}

// Starts one machine after another, on every set of sockets. A set is a bit mask.
fn search(host: Host, free: Free, size: Shape, stage: Stage, first_set: Int = 1) -> Int {
  var best = 0
  for set in first_set..(1 << host.cores.size) {
    chosen = List.filled_by(host.cores.size, at => at).filter(at => ((set >> at) & 1) == 1)
    if chosen.size != size.sockets { continue }
    var left = Free { ..free, disk: free.disk - size.disk }
    for at in chosen {
      left.cores[at] -= size.cores / size.sockets
      left.memory[at] -= size.memory / size.sockets
    }

    if is_possible(left, stage) and (stage != :reserve or has_reserve(host, left, size.disk > 0)) {
      best = max(best, 1 + search(host, left, size, stage, set))
    }
  }

  best
}

const columns = "machines,total,used,reserved,sellable,stranded,fragmentation,memory,disk,policy"

// A host's numbers, in the order of `columns`. Its free cores are labeled one at a time.
fn Model.counts(self, host: Host, size: Shape) -> List<Int> {
  free = @free(host)
  total = host.cores.sum()
  free_cores = free.cores.sum()
  if @marked.has(host.name) {
    return [0, total, total - free_cores, 0, 0, free_cores, 0, 0, 0, free_cores]
  }

  most = Stage.all.map(stage => search(host, free, size, stage))
  var reserved = 0, sellable = 0, stranded = [0; 4]
  for core in reverse 0..free_cores {
    if 100 * reserved < host.percent * total {
      reserved += 1
    } else if most.find_where(machines => core >= machines * size.cores) is some(reason) {
      stranded[reason] += 1
    } else {
      sellable += 1
    }
  }

  [
    most[3],
    total,
    total - free_cores,
    reserved,
    sellable,
    stranded.sum(),
    stranded[0],
    stranded[1],
    stranded[2],
    stranded[3],
  ]
}

fn Model.note(self, host: Host) -> Text {
  if @marked.has(host.name) { return "maintenance" }
  if has_reserve(host, @free(host), true) { "" } else { "reserve is short" }
}

fn added(rows: [List<Int>]) -> List<Int> {
  List.filled_by(10, column => rows.sum(row => row[column]))
}

// The lines of each report, as CSV.
pub data Reports { sizes: List<Text>, clusters: List<Text>, hosts: List<Text> }

pub fn Model.reports(self) -> Reports {
  var reports = Reports {
    sizes: ["size,{columns}"],
    clusters: ["size,rank,cluster,{columns}"],
    hosts: ["size,cluster,host,{columns},note"],
  }

  for size in @sizes {
    var totals = List<(Text, List<Int>)>()
    for cluster, members in @hosts.group_by(host => host.cluster) {
      rows = members.map(host => @counts(host, size))
      totals.push((cluster, added(rows)))
      for at, host in members {
        reports.hosts.push(
          "{size.name},{cluster},{host.name},{joined(rows[at], ",")},{@note(host)}"
        )
      }
    }

    totals.sort_by(total => (-total.1[0], total.0))
    for at, total in totals {
      reports.clusters.push("{size.name},{at + 1},{total.0},{joined(total.1, ",")}")
    }

    reports.sizes.push("{size.name},{joined(added(totals.map(total => total.1)), ",")}")
  }

  reports
}

// The opening lines that depend on the fleet.
pub fn Model.opening(self) -> Text {
  free = @hosts.sum(host => @free(host).cores.sum())
  total = @hosts.sum(host => host.cores.sum())
  short = @hosts.count(host => @note(host) == "reserve is short")
  first = "Free cores: {free} of {total}, on {@hosts.size.with_noun("host", "hosts")}.\n"
  if short == 0 { return first }
  "{first}Guests already use part of the reserve on {short.with_noun("host", "hosts")}.\n"
}
