// Lays out the reports.
import csv
import io
import printf
import unicode { Align }
import ./fleet { Cluster, Fleet }
import ./hosts { Host }
import ./plan { Plan }
import ./ranking
import ./room { Room }
import ./sizes { MachineSize }

pub type View = sizes | each_size(Level) | moves(Plan)
pub type Level = clusters | hosts

// Passes the report to `add` a table at a time, so that only one is in memory.
pub fn write_tables(fleet: Fleet, view: View, add: fn([u8]) fails io.Error) {
  add(if view is :moves(plan) { plan_headline(plan) } else { headline(fleet) })
  match view {
    :sizes => add("\n" + aligned(size_header(), size_lines(fleet)))
    :each_size(level) => for size in fleet.sizes {
      add("\n{title(size)}\n")
      add(aligned(level.header(), level.lines(fleet.clusters, size)))
    }
    :moves(plan) => {
      add("\n{title(plan.size)}\n")
      add(aligned(move_header, move_lines(plan)))
      add("\nMachines for sale. Sizes are alternatives for the same cores, so don't add them.\n")
      add(aligned(["size", "before", "after"], change_lines(fleet, plan)))
    }
  }
}

// Writes the same rows as one CSV table, in which a report's rows begin with their size.
pub fn write_csv(fleet: Fleet, view: View, add: fn([u8]) fails io.Error) {
  var out = csv.Writer.for_programs(',', line_ending: :lf)
  match view {
    :sizes => {
      out.write_row(size_header())
      for line in size_lines(fleet) { out.write_row(line) }
    }
    :each_size(level) => {
      out.write_row(["size"] + level.header())
      for size in fleet.sizes {
        for line in level.lines(fleet.clusters, size) { out.write_row([Text(size.name)] + line) }
        add(out.take_text())
      }
    }
    :moves(plan) => {
      out.write_row(move_header)
      for line in move_lines(plan) { out.write_row(line) }
    }
  }

  add(out.take_text())
}

fn size_header() -> List<Text> { ["size"] + count_columns }

fn Level.header(self) -> List<Text> {
  match self {
    :clusters => ["rank", "cluster"] + count_columns
    :hosts => ["cluster", "host"] + count_columns + ["note"]
  }
}

fn Level.lines(self, clusters: [Cluster], size: MachineSize) -> List<List<Text>> {
  match self {
    :clusters => cluster_lines(clusters, size)
    :hosts => host_lines(clusters, size)
  }
}

fn size_lines(fleet: Fleet) -> List<List<Text>> {
  all_hosts = fleet.clusters.flat_map(cluster => cluster.hosts)
  fleet.sizes.map(size => [Text(size.name)] + counts(room.on_hosts(all_hosts, size)))
}

fn cluster_lines(clusters: [Cluster], size: MachineSize) -> List<List<Text>> {
  var lines = List<List<Text>>()
  for at, standing in ranking.rank(clusters, size) {
    lines.push(["{at + 1}", Text(standing.cluster)] + counts(standing.room))
  }

  lines
}

fn host_lines(clusters: [Cluster], size: MachineSize) -> List<List<Text>> {
  clusters.flat_map(cluster => cluster.hosts.map(host => {
    [Text(cluster.name), Text(host.name)] + counts(room.on_host(host, size)) + [note(host)]
  }))
}

const move_header: List<Text> = [
  "step", "guest", "cores", "memory_mib", "cluster", "from", "to", "socket", "machines",
]

fn move_lines(plan: Plan) -> List<List<Text>> {
  plan.moves.map(move => [
    "{move.step}",
    Text(move.row.guest),
    "{move.row.total(:cores)}",
    "{move.row.total(:memory)}",
    Text(move.cluster),
    Text(move.row.host),
    Text(move.to),
    "{move.socket}",
    "{move.machines}",
  ])
}

// Each size's count before the plan and after it.
fn change_lines(fleet: Fleet, plan: Plan) -> List<List<Text>> {
  before = fleet.clusters.flat_map(cluster => cluster.hosts)
  after = plan.hosts.map((_, member) => member.host)
  fleet.sizes.map(size => [
    Text(size.name),
    "{room.on_hosts(before, size).machines}",
    "{room.on_hosts(after, size).machines}",
  ])
}

fn note(host: Host) -> Text {
  if host.is_in_service() {
    return if host.is_short_of_reserve() { "reserve is short" } else { "" }
  }

  reasons = host.maintenance.filter(reason => not reason.is_blank())
  if reasons.is_empty() { "maintenance" } else { "maintenance: {reasons.join("; ")}" }
}

const count_columns: List<Text> = [
  "machines", "total", "used", "reserved", "sellable", "stranded",
  "fragmentation", "memory", "disk", "policy",
]

fn counts(room: Room) -> List<Text> {
  lost = room.stranded
  [
    room.machines,
    room.total,
    room.used,
    room.reserved,
    room.sellable,
    lost.total(),
    lost.fragmentation,
    lost.memory,
    lost.disk,
    lost.policy,
  ].map(count => "{count}")
}

const number_columns: List<Text> = count_columns + ["cores", "memory_mib", "before", "after"]

fn aligned(header: List<Text>, take lines: List<List<Text>>) -> Text {
  lines.insert(0, header)
  unicode.format_table(lines, header.map(name => if number_columns.has(name) {
    Align.right
  } else {
    Align.left
  }))
}

fn title(size: MachineSize) -> Text {
  name = printf.replace_control_chars(Str(size.name))
  cores = size.cores.with_noun("core", "cores")
  sockets = size.sockets.with_noun("socket", "sockets")
  "{name}: {cores} and {size.memory} MiB on {sockets}, with {size.disk} GiB of disk"
}

fn plan_headline(plan: Plan) -> Text {
  pinned = plan.guests.count(guest => guest.is_pinned and plan.hosts.has(guest.row.host))
  moves = plan.moves.size.with_noun("move", "moves")
  "The plan has {moves}. {pinned.with_noun("guest is", "guests are")} pinned.\n"
}

// What a dashboard would show, and how to read the tables.
fn headline(fleet: Fleet) -> Text {
  var host_count = 0, total = 0, free = 0, short_count = 0
  for cluster in fleet.clusters {
    for host in cluster.hosts {
      cores = host.supply(:cores)
      host_count += 1
      total += cores.total
      free += cores.free
      if host.is_in_service() and host.is_short_of_reserve() { short_count += 1 }
    }
  }

  var text = "Free cores: {free} of {total}, on {host_count.with_noun("host", "hosts")}.\n"
  if short_count > 0 {
    text.add(
      "Guests already use part of the reserve on {short_count.with_noun("host", "hosts")}.\n"
    )
  }

  text
    + "Sizes are alternatives for the same cores, so don't add them. Counts after \"machines\" are cores.\n"
}
