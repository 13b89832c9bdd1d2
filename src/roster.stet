// Puts the rows of hosts, guests and marks together, and refuses any that contradict each other.
import ./charges { charge }
import ./fleet { Cluster, Member }
import ./hosts { Host, Pool, Socket }
import ./listing { Listing }
import ./names { Name }
import ./records { GuestRow, HostRow, MarkRow }
import ./rows { BadRow }

// The hosts by name, while the files are being read.
pub type Roster { hosts: Map<Name, Member> = Map(), guests: Set<Name> = Set() }

pub fn Roster.new() -> Roster { Roster {} }

// There is a member for each host's row, in order, and it's as the listing describes it.
pub spec fn Roster.follows(self, listing: Listing) -> Bool {
  members = @hosts.entry_list()
  members.size == listing.hosts.size
    and every at, row in listing.hosts {
      members[at].key == row.host
        and members[at].value.cluster == row.cluster
        and listing.describes(members[at].value.host, row)
    }
    and listing.is_consistent()
    and every guest in listing.guests { @guests.has(guest.guest) }
}

// The roster is `before`, with these guests added to whatever that follows.
pub spec fn Roster.adds_guests(self, before: Roster, rows: [GuestRow]) -> Bool {
  every earlier: Listing {
    if before.follows(earlier) {
      @follows(Listing { ..earlier, guests: earlier.guests + rows })
    }
  }
}

pub spec fn Roster.adds_marks(self, before: Roster, rows: [MarkRow]) -> Bool {
  every earlier: Listing {
    if before.follows(earlier) { @follows(Listing { ..earlier, marks: earlier.marks + rows }) }
  }
}

pub fn Roster.add_host(edit self, row: HostRow) {
  claim every earlier: Listing {
    if succeeds and (old self).follows(earlier) and earlier.guests.size + earlier.marks.size == 0 {
      @follows(Listing { ..earlier, hosts: earlier.hosts + [row] })
    }
  }

  if @hosts.has(row.host) {
    fail BadRow { message: "host \"{row.host}\" is listed twice" }
  }

  cores = row.cores.amounts
  memory = row.memory_mib.amounts
  if cores.size != memory.size {
    fail BadRow { message: "cores and memory_mib must each have one number for every socket" }
  }

  host = Host {
    name: row.host,
    sockets: List.filled_by(cores.size, at => Socket {
      cores: Pool(cores[at]),
      memory: Pool(memory[at]),
    }),
    disk: Pool(row.disk_gib),
    reserve_percent: row.reserve_percent,
  }

  @hosts[row.host] = Member { cluster: row.cluster, host }
}

pub fn Roster.add_guest(edit self, row: GuestRow) {
  claim every earlier: Listing {
    if succeeds and (old self).follows(earlier) {
      @follows(Listing { ..earlier, guests: earlier.guests + [row] })
    }
  }

  if not @guests.add(row.guest) {
    fail BadRow { message: "guest \"{row.guest}\" is listed twice" }
  }

  edit member = @hosts.get(row.host) else fail unknown_host(row.host)
  charge(edit member.host, row)
}

// A mark on an unknown host is refused, since a mistyped name would leave the real host on sale.
pub fn Roster.add_mark(edit self, row: MarkRow) {
  claim every earlier: Listing {
    if succeeds and (old self).follows(earlier) {
      @follows(Listing { ..earlier, marks: earlier.marks + [row] })
    }
  }

  edit member = @hosts.get(row.host) else fail unknown_host(row.host)
  member.host.maintenance.push(row.reason)
}

fn unknown_host(name: Name) -> BadRow { BadRow { message: "host \"{name}\" isn't in hosts.csv" } }

pub fn into_clusters(roster: Roster) -> List<Cluster> {
  claim every listing: Listing {
    if roster.follows(listing) { listing.is_grouped_as(result) }
  }

  var clusters = Map<Name, Cluster>()
  spec members = roster.hosts.values()
  spec var done = 0
  for _, member in roster.hosts {
    invariant done + _rest.size() == members.size
    invariant every earlier in members[..done] { clusters.has(earlier.cluster) }
    invariant every name, cluster in clusters {
      cluster.name == name
        and cluster.hosts.size > 0
        and cluster.hosts
          == members[..done].filter(each => each.cluster == name).map(each => each.host)
    }

    edit cluster =
      clusters.get_or_insert_by(member.cluster, () => Cluster { name: member.cluster, hosts: [] })
    cluster.hosts.push(member.host)
    spec done += 1
  }

  prove every listing: Listing {
    if roster.follows(listing) {
      every _, cluster in clusters { listing.describes_cluster(cluster) }
    }
  } by {
    prove every name, cluster in clusters { listing.describes_cluster(cluster) } by {
      filters_line_up(listing, members, listing.hosts, name)
    }
  }

  prove clusters.values().all_distinct(cluster => cluster.name)
  prove every member in members {
    clusters.values().any(cluster => cluster.name == member.cluster)
  }

  clusters.values()
}

// Picking one cluster's members and its rows keeps each member beside its own row.
proof fn filters_line_up(listing: Listing, members: [Member], rows: [HostRow], name: Name) {
  require members.size == rows.size
  require every at, row in rows {
    members[at].cluster == row.cluster and listing.describes(members[at].host, row)
  }

  spec kept = members.filter(member => member.cluster == name)
  spec kept_rows = rows.filter(row => row.cluster == name)
  claim kept.size == kept_rows.size
    and every at, row in kept_rows { listing.describes(kept[at].host, row) }

  if rows.size > 0 {
    filters_line_up(listing, members[..rows.size - 1], rows[..rows.size - 1], name)
  }
}
