// Turns the four input files into a fleet, and refuses any that contradict each other.
import ./charges { charge }
import ./fleet { Cluster, Fleet, Guest, Member }
import ./hosts { Host, Pool, Socket }
import ./listing { Listing, are_listed_sizes, has_no_slip_in_case, listed_in }
import ./names { Name, Spellings }
import ./pins
import ./records { Files, GuestRow, HostRow, MarkRow, SizeRow }
import ./rows { BadInput, BadRow, open_rows, rows_in }
import ./sizes { MachineSize, splits_evenly }

// The reports need only what's used on each host, so they keep no guests and ignore `pinned`.
pub type Detail = hosts_only | with_guests

pub fn parse_fleet(take files: Files, detail: Detail = :hosts_only) -> Fleet {
  spec tidy = without_repeated_extras(old files, detail)

  // Files that contradict each other never give a fleet.
  claim if succeeds { listed_in(tidy).is_consistent() }
  claim if succeeds { has_no_slip_in_case(listed_in(tidy).hosts) }

  // The fleet has each listed host once, with its guests and its marks, and each listed size.
  claim if succeeds { listed_in(tidy).is_grouped_as(result.clusters) }
  claim if succeeds { are_listed_sizes(result.sizes, rows_in<SizeRow>(tidy.sizes)) }

  claim if succeeds and detail == :with_guests {
    result.guests.map(guest => guest.row) == listed_in(tidy).guests
  }

  texts = without_repeated_extras(files, detail)
  (roster, guests) = read_roster(texts, detail)
  Fleet { clusters: into_clusters(roster), sizes: parse_sizes(texts.sizes), guests }
}

fn without_repeated_extras(take files: Files, detail: Detail) -> Files {
  also_read: List<Text> = if detail == :with_guests { [pins.column] } else { [] }
  Files {
    hosts: rows.without_repeated_extras<HostRow>(files.hosts),
    guests: rows.without_repeated_extras<GuestRow>(files.guests, also_read),
    maintenance: rows.without_repeated_extras<MarkRow>(files.maintenance),
    sizes: rows.without_repeated_extras<SizeRow>(files.sizes),
  }
}

// The hosts by name, while the files are being read.
type Roster { hosts: Map<Name, Member> = Map(), guests: Set<Name> = Set() }

// There is a member for each host's row, in order, and it's as the listing describes it.
spec fn Roster.follows(self, listing: Listing) -> Bool {
  members = @hosts.entry_list()
  members.size == listing.hosts.size
    and every at, row in listing.hosts {
      members[at].key == row.host
        and members[at].value.cluster == row.cluster
        and listing.describes(members[at].value.host, row)
    }
    and listing.is_consistent()
    and every guest in listing.guests { @guests.has(guest.guest) }
}

fn read_roster(files: Files, detail: Detail) -> (Roster, List<Guest>) {
  claim if succeeds { result.0.follows(listed_in(files)) }
  claim if succeeds { has_no_slip_in_case(listed_in(files).hosts) }

  claim if succeeds and detail == :with_guests {
    result.1.map(guest => guest.row) == listed_in(files).guests
  }

  var roster = Roster {}
  var host_names = Spellings("host"), cluster_names = Spellings("cluster")
  var host_rows = open_rows<HostRow>("hosts.csv", files.hosts)
  while host_rows.next() is some(row) {
    invariant host_rows.text == files.hosts, host_rows.is_in_step()
    invariant roster.follows(Listing { hosts: host_rows.done })
    invariant every done in host_rows.done {
      host_names.has(done.host) and cluster_names.has(done.cluster)
    }

    {
      roster.add_host(row)
      host_names.add(row.host)
      cluster_names.add(row.cluster)
    } catch e {
      fail host_rows.locate(e)
    }
  }

  var guests = List<Guest>(), guest_rows = open_rows<GuestRow>("guests.csv", files.guests)
  if detail == :with_guests {
    pins.check_headings(guest_rows.column_names()) catch e { fail guest_rows.locate(e) }
  }

  while guest_rows.next() is some(row) {
    invariant guest_rows.text == files.guests, guest_rows.is_in_step()
    invariant roster.follows(Listing { hosts: host_rows.done, guests: guest_rows.done })
    invariant if detail == :with_guests { guests.map(guest => guest.row) == guest_rows.done }

    roster.add_guest(row) catch e { fail guest_rows.locate(e) }
    if detail == :with_guests {
      is_pinned = pins.is_pinned(guest_rows.optional_cell(pins.column)) catch e {
        fail guest_rows.locate(e)
      }

      guests.push(Guest { row, is_pinned })
    }
  }

  var mark_rows = open_rows<MarkRow>("maintenance.csv", files.maintenance)
  while mark_rows.next() is some(row) {
    // When the loop ends, this shows that the rows that are done are all the file's.
    invariant mark_rows.text == files.maintenance, mark_rows.is_in_step()
    invariant roster.follows(Listing {
      hosts: host_rows.done,
      guests: guest_rows.done,
      marks: mark_rows.done,
    })

    roster.add_mark(row) catch e { fail mark_rows.locate(e) }
  }

  (roster, guests)
}

fn Roster.add_host(edit self, row: HostRow) {
  claim every earlier: Listing {
    if succeeds and (old self).follows(earlier) and earlier.guests.size + earlier.marks.size == 0 {
      @follows(Listing { ..earlier, hosts: earlier.hosts + [row] })
    }
  }

  if @hosts.has(row.host) {
    fail BadRow { message: "host \"{row.host}\" is listed twice" }
  }

  cores = row.cores.amounts
  memory = row.memory_mib.amounts
  if cores.size != memory.size {
    fail BadRow { message: "cores and memory_mib must each have one number for every socket" }
  }

  host = Host {
    name: row.host,
    sockets: List.filled_by(cores.size, at => Socket {
      cores: Pool(cores[at]),
      memory: Pool(memory[at]),
    }),
    disk: Pool(row.disk_gib),
    reserve_percent: row.reserve_percent,
  }

  @hosts[row.host] = Member { cluster: row.cluster, host }
}

fn Roster.add_guest(edit self, row: GuestRow) {
  claim every earlier: Listing {
    if succeeds and (old self).follows(earlier) {
      @follows(Listing { ..earlier, guests: earlier.guests + [row] })
    }
  }

  if @guests.has(row.guest) {
    fail BadRow { message: "guest \"{row.guest}\" is listed twice" }
  }

  @guests.add(row.guest)
  edit member = @hosts.get(row.host) else fail unknown_host(row.host)
  charge(edit member.host, row)
}

// A mark on an unknown host is refused, since a mistyped name would leave the real host on sale.
fn Roster.add_mark(edit self, row: MarkRow) {
  claim every earlier: Listing {
    if succeeds and (old self).follows(earlier) {
      @follows(Listing { ..earlier, marks: earlier.marks + [row] })
    }
  }

  edit member = @hosts.get(row.host) else fail unknown_host(row.host)
  member.host.maintenance.push(row.reason)
}

fn unknown_host(name: Name) -> BadRow { BadRow { message: "host \"{name}\" isn't in hosts.csv" } }

fn into_clusters(roster: Roster) -> List<Cluster> {
  claim every listing: Listing {
    if roster.follows(listing) { listing.is_grouped_as(result) }
  }

  var clusters = Map<Name, Cluster>()
  spec members = roster.hosts.values()
  spec var done = 0
  for _, member in roster.hosts {
    invariant done + _rest.size() == members.size
    invariant every earlier in members[..done] { clusters.has(earlier.cluster) }
    invariant every name, cluster in clusters {
      cluster.name == name
        and cluster.hosts.size > 0
        and cluster.hosts
          == members[..done].filter(each => each.cluster == name).map(each => each.host)
    }

    edit cluster =
      clusters.get_or_insert_by(member.cluster, () => Cluster { name: member.cluster, hosts: [] })
    cluster.hosts.push(member.host)
    spec done += 1
  }

  prove every listing: Listing {
    if roster.follows(listing) {
      every _, cluster in clusters { listing.describes_cluster(cluster) }
    }
  } by {
    prove every name, cluster in clusters { listing.describes_cluster(cluster) } by {
      filters_line_up(listing, members, listing.hosts, name)
    }
  }

  prove clusters.values().all_distinct(cluster => cluster.name)
  prove every member in members {
    clusters.values().any(cluster => cluster.name == member.cluster)
  }

  clusters.values()
}

// Picking one cluster's members and its rows keeps each member beside its own row.
proof fn filters_line_up(listing: Listing, members: [Member], rows: [HostRow], name: Name) {
  require members.size == rows.size
  require every at, row in rows {
    members[at].cluster == row.cluster and listing.describes(members[at].host, row)
  }

  spec kept = members.filter(member => member.cluster == name)
  spec kept_rows = rows.filter(row => row.cluster == name)
  claim kept.size == kept_rows.size
    and every at, row in kept_rows { listing.describes(kept[at].host, row) }

  if rows.size > 0 {
    filters_line_up(listing, members[..rows.size - 1], rows[..rows.size - 1], name)
  }
}

fn parse_sizes(text: Str) -> List<MachineSize> {
  claim if succeeds { are_listed_sizes(result, rows_in<SizeRow>(text)) }

  var on_sale = Map<Name, MachineSize>(), file = open_rows<SizeRow>("sizes.csv", text)
  while file.next() is some(row) {
    invariant file.text == text, file.is_in_step(), are_listed_sizes(on_sale.values(), file.done)
    invariant every name, size in on_sale { size.name == name }

    if on_sale.has(row.size) {
      fail file.locate(BadRow { message: "size \"{row.size}\" is listed twice" })
    }

    if not (splits_evenly(row.cores, row.sockets) and splits_evenly(row.memory_mib, row.sockets)) {
      fail file.locate(BadRow {
        message: "cores and memory_mib must divide evenly over {row.sockets} sockets",
      })
    }

    on_sale[row.size] = MachineSize {
      name: row.size,
      cores: row.cores,
      memory: row.memory_mib,
      disk: row.disk_gib,
      sockets: row.sockets,
    }
  }

  if on_sale.is_empty() {
    fail BadInput { file: "sizes.csv", line: none, message: "no size is on sale" }
  }

  on_sale.values()
}
