// What it means for a fleet to be the one that the files list, for the claims. Like rules.stet,
// this shares no function with the code that it judges.
import unicode
import ./fleet { Cluster }
import ./hosts { Amount, Host }
import ./names { Name }
import ./records { Files, GuestRow, HostRow, MarkRow, SizeRow }
import ./rows { Malformed, rows_in }
import ./sizes { MachineSize }

// The rows of hosts.csv, guests.csv and maintenance.csv.
pub spec data Listing {
  hosts: List<HostRow>,
  guests: List<GuestRow> = [],
  marks: List<MarkRow> = [],
}

pub spec fn listed_in(files: Files) -> Listing fails Malformed {
  Listing {
    hosts: rows_in<HostRow>(files.hosts),
    guests: rows_in<GuestRow>(files.guests),
    marks: rows_in<MarkRow>(files.maintenance),
  }
}

// The host has what its row says, is charged once for each guest that names it and for no other,
// and has just the marks that name it.
pub spec fn Listing.describes(self, host: Host, row: HostRow) -> Bool {
  host.name == row.host
    and host.reserve_percent == row.reserve_percent
    and host.sockets.size == row.cores.amounts.size
    and host.sockets.size == row.memory_mib.amounts.size
    and host.disk.total == row.disk_gib
    and host.disk.used
      == @guests.sum(guest => if guest.host == row.host { guest.disk_gib } else { 0 })
    and host.maintenance == @marks.filter(mark => mark.host == row.host).map(mark => mark.reason)
    and every at, socket in host.sockets {
      socket.cores.total == row.cores.amounts[at]
        and socket.memory.total == row.memory_mib.amounts[at]
        and socket.cores.used == @guests.sum(guest => if guest.host == row.host {
          share(guest.socket.amounts, guest.cores.amounts, at)
        } else {
          0
        })
        and socket.memory.used == @guests.sum(guest => if guest.host == row.host {
          share(guest.socket.amounts, guest.memory_mib.amounts, at)
        } else {
          0
        })
    }
}

// Each host is in the one cluster that its row names, and a cluster has no others.
pub spec fn Listing.is_grouped_as(self, clusters: [Cluster]) -> Bool {
  clusters.all_distinct(cluster => cluster.name)
    and @hosts.all(row => clusters.any(cluster => cluster.name == row.cluster))
    and every cluster in clusters { @describes_cluster(cluster) }
}

// The cluster has a host for each row that names it, in order.
pub spec fn Listing.describes_cluster(self, cluster: Cluster) -> Bool {
  rows = @hosts.filter(row => row.cluster == cluster.name)
  rows.size > 0
    and cluster.hosts.size == rows.size
    and every at, row in rows { @describes(cluster.hosts[at], row) }
}

// What a guest uses on one socket. If it names that socket twice, both parts count.
pub spec fn share(sockets: [Amount], amounts: [Amount], socket: Int) -> Int {
  range_list(0, sockets.size)
    .sum(at => if sockets[at] == socket { amounts.get(at) else 0 } else { 0 })
}

// No name is listed twice, and no guest or mark is lost for want of a host or a socket.
pub spec fn Listing.is_consistent(self) -> Bool {
  @hosts.all_distinct(row => row.host)
    and @guests.all_distinct(guest => guest.guest)
    and @guests.all(
      guest => @hosts.any(
        row => row.host == guest.host and is_within(guest, row.cores.amounts.size)
      )
    )
    and @marks.all(mark => @hosts.any(row => row.host == mark.host))
}

// No host is doubled, and no cluster split, by a name that is written in two cases.
pub spec fn has_no_slip_in_case(rows: [HostRow]) -> Bool {
  every a in rows {
    every b in rows {
      not is_slip_in_case(a.host, b.host) and not is_slip_in_case(a.cluster, b.cluster)
    }
  }
}

spec fn is_slip_in_case(a: Name, b: Name) -> Bool {
  a != b and unicode.equals_no_case(Text(a), Text(b))
}

// Each part of the guest has cores, memory and a socket that exists.
pub spec fn is_within(guest: GuestRow, socket_count: Int) -> Bool {
  guest.cores.amounts.size == guest.socket.amounts.size
    and guest.memory_mib.amounts.size == guest.socket.amounts.size
    and every number in guest.socket.amounts { number < socket_count }
}

// There is a size for each row, in order, and no two have the same name.
pub spec fn are_listed_sizes(on_sale: [MachineSize], rows: [SizeRow]) -> Bool {
  on_sale.size == rows.size
    and on_sale.all_distinct(size => size.name)
    and every at in 0..rows.size { is_listed_size(on_sale[at], rows[at]) }
}

spec fn is_listed_size(size: MachineSize, row: SizeRow) -> Bool {
  size.name == row.size
    and size.sockets == row.sockets
    and size.cores == row.cores
    and size.memory == row.memory_mib
    and size.disk == row.disk_gib
}
