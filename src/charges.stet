// Charges a guest to a host, and takes it off again. Reading guests.csv and planning a move both
// do it this way.
import ./hosts { Host, Overcommitted }
import ./listing { is_within, share }
import ./records { GuestRow }
import ./rows { BadRow }
import ./safety { is_with_guest }

pub fn charge(edit host: Host, row: GuestRow) {
  claim if succeeds {
    is_within(row, host.sockets.size)
      and is_charged(host, old host, row, row.socket.amounts.size)
      and host.disk.used == old host.disk.used + row.disk_gib
  }

  sockets = row.socket.amounts
  if row.cores.amounts.size != sockets.size or row.memory_mib.amounts.size != sockets.size {
    fail BadRow { message: "cores and memory_mib must each have one number for every socket" }
  }

  for at, number in sockets {
    invariant is_charged(host, old host, row, at), host.disk == old host.disk

    if number >= host.sockets.size {
      fail BadRow { message: "host \"{row.host}\" has no socket {number} (the first is 0)" }
    }

    edit socket = host.sockets[number]
    {
      socket.cores.occupy(row.cores.amounts[at], :cores)
      socket.memory.occupy(row.memory_mib.amounts[at], :memory)
    } catch e {
      fail no_space(row, "socket {number} of host", e)
    }
  }

  host.disk.occupy(row.disk_gib, :disk) catch e { fail no_space(row, "host", e) }
}

fn no_space(row: GuestRow, place: Str, lack: Overcommitted) -> BadRow {
  need = "guest \"{row.guest}\" uses {lack.wanted} {lack.resource.unit}"
  BadRow { message: "{need}, but {place} \"{row.host}\" has only {lack.free} left" }
}

pub fn with_guest(take host: Host, guest: GuestRow) -> Host {
  claim if succeeds { is_with_guest(result, old host, guest) }
  claim if succeeds { is_within(guest, result.sockets.size) }

  charge(edit host, guest)
  host
}

pub fn without_guest(take host: Host, guest: GuestRow) -> Host {
  claim is_with_guest(old host, result, guest)

  for at, number in guest.socket.amounts {
    invariant is_charged(old host, host, guest, at), host.disk == old host.disk

    edit socket = host.sockets[number]
    socket.cores.release(guest.cores.amounts[at])
    socket.memory.release(guest.memory_mib.amounts[at])
  }

  host.disk.release(guest.disk_gib)
  host
}

// The host is as it was, but for the guest's first `parts` parts and what's used of its disk.
pub spec fn is_charged(host: Host, before: Host, guest: GuestRow, parts: Int) -> Bool {
  host.name == before.name
    and host.reserve_percent == before.reserve_percent
    and host.maintenance == before.maintenance
    and host.disk.total == before.disk.total
    and host.sockets.size == before.sockets.size
    and 0 <= parts <= guest.socket.amounts.size
    and every at, socket in host.sockets {
      was = before.sockets[at]
      socket.cores.total == was.cores.total
        and socket.memory.total == was.memory.total
        and socket.cores.used
          == was.cores.used + share(guest.socket.amounts[..parts], guest.cores.amounts, at)
        and socket.memory.used
          == was.memory.used + share(guest.socket.amounts[..parts], guest.memory_mib.amounts, at)
    }
}
