// Lays out the reports.
import unicode { Align }
import ./inventory { Fleet }
import ./room { Room }

// One row for each size, over the whole fleet.
pub fn by_size(fleet: Fleet) -> Text {
  all_hosts = fleet.clusters.flat_map(cluster => cluster.hosts)
  lines = fleet.sizes.map(size => [size.name] + counts(room.on_hosts(all_hosts, size)))
  header = ["size"] + count_columns
  "{headline(fleet)}\n{aligned(header, lines)}"
}

const count_columns: List<Text> = [
  "machines", "total", "used", "reserved", "sellable", "stranded",
  "fragmentation", "memory", "disk", "policy",
]

fn counts(room: Room) -> List<Text> {
  lost = room.stranded
  [
    room.machines,
    room.total,
    room.used,
    room.reserved,
    room.sellable,
    lost.total(),
    lost.fragmentation,
    lost.memory,
    lost.disk,
    lost.policy,
  ].map(count => "{count}")
}

fn aligned(header: List<Text>, take lines: List<List<Text>>) -> Text {
  lines.insert(0, header)
  unicode.format_table(lines, header.map(name => if count_columns.has(name) {
    Align.right
  } else {
    Align.left
  }))
}

// What a dashboard would show, and how to read the tables.
fn headline(fleet: Fleet) -> Text {
  var host_count = 0, total = 0, free = 0, short_count = 0
  for cluster in fleet.clusters {
    for host in cluster.hosts {
      cores = host.supply(:cores)
      host_count += 1
      total += cores.total
      free += cores.free
      if host.is_in_service() and host.is_short_of_reserve() { short_count += 1 }
    }
  }

  var text = "Free cores: {free} of {total}, on {host_count.with_noun("host", "hosts")}.\n"
  if short_count > 0 {
    text.add(
      "Guests already use part of the reserve on {short_count.with_noun("host", "hosts")}.\n"
    )
  }

  text
    + "Sizes are alternatives for the same cores, so don't add them. Counts after \"machines\" are cores.\n"
}
