// What it means for a move to be safe and needed, for the claims. Like rules.stet, this shares no
// function with the code that it judges.
import ./charges { is_charged }
import ./fleet { Member }
import ./hosts { Host }
import ./names { Name }
import ./plan { Move }
import ./records { GuestRow }
import ./rules { leaves_percent, most_sellable, total_cores, total_memory, used_cores, used_memory }
import ./sizes { MachineSize }

// The move is between two different hosts of its cluster, and neither is under maintenance.
pub spec fn is_within_cluster(move: Move, members: Map<Name, Member>) -> Bool {
  move.row.host != move.to
    and serves(members, move.row.host, move.cluster)
    and serves(members, move.to, move.cluster)
}

spec fn serves(members: Map<Name, Member>, host: Name, cluster: Name) -> Bool {
  members.has(host)
    and members[host].cluster == cluster
    and members[host].host.maintenance.size == 0
}

// The host has its reserve of each resource that the guest uses.
pub spec fn has_reserve_for(host: Host, guest: GuestRow) -> Bool {
  percent = host.reserve_percent
  (guest.cores.amounts.sum() == 0 or leaves_percent(total_cores(host), used_cores(host), percent))
    and (guest.memory_mib.amounts.sum() == 0
      or leaves_percent(total_memory(host), used_memory(host), percent))
    and (guest.disk_gib == 0 or leaves_percent(host.disk.total, host.disk.used, percent))
}

// The two hosts are the same, but that the first is also charged for the guest.
pub spec fn is_with_guest(host: Host, without: Host, guest: GuestRow) -> Bool {
  is_charged(host, without, guest, guest.socket.amounts.size)
    and host.disk.used == without.disk.used + guest.disk_gib
}

// With the guest back on it, the host would sell no more after a step than it did before.
pub spec fn is_needed(guest: GuestRow, after: Host, before: Host, size: MachineSize) -> Bool {
  any undone: Host {
    is_with_guest(undone, after, guest)
      and most_sellable(undone, size) <= most_sellable(before, size)
  }
}
