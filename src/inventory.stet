// Reads the four input files into a fleet, and says where the first problem is.
import ./fleet { Fleet, Guest }
import ./listing { Listing, are_listed_sizes, has_no_slip_in_case, listed_in }
import ./names { Name, Spellings }
import ./pins
import ./records { Files, GuestRow, HostRow, MarkRow, SizeRow }
import ./roster { Roster, into_clusters }
import ./rows { BadInput, BadRow, rows_in, with_rows }
import ./sizes { MachineSize, splits_evenly }

// The reports need only what's used on each host, so they keep no guests and ignore `pinned`.
pub type Detail = hosts_only | with_guests

pub fn parse_fleet(files: Files, detail: Detail = :hosts_only) -> Fleet {
  // Files that contradict each other never give a fleet.
  claim if succeeds { listed_in(files).is_consistent() }
  claim if succeeds { has_no_slip_in_case(listed_in(files).hosts) }

  // The fleet has each listed host once, with its guests and its marks, and each listed size.
  claim if succeeds { listed_in(files).is_grouped_as(result.clusters) }
  claim if succeeds {
    are_listed_sizes(result.sizes, rows_in<SizeRow>(files.sizes))
  }

  claim if succeeds and detail == :with_guests {
    result.guests.map(guest => guest.row) == listed_in(files).guests
  }

  var roster = read_hosts(files.hosts), guests = List<Guest>()
  match detail {
    :hosts_only => read_guests(edit roster, files.guests)
    :with_guests => guests = read_guests_with_pins(edit roster, files.guests)
  }

  read_marks(edit roster, files.maintenance)
  Fleet { clusters: into_clusters(roster), sizes: read_sizes(files.sizes), guests }
}

fn read_hosts(text: Str) -> Roster {
  claim if succeeds { result.follows(Listing { hosts: rows_in<HostRow>(text) }) }
  claim if succeeds { has_no_slip_in_case(rows_in<HostRow>(text)) }

  var roster = Roster(), host_names = Spellings("host"), cluster_names = Spellings("cluster")
  with_rows<HostRow>("hosts.csv", text, (edit file) => {
    while file.next() is some(row) {
      invariant file.text == text, file.is_in_step()
      invariant roster.follows(Listing { hosts: file.done })
      invariant every done in file.done {
        host_names.has(done.host) and cluster_names.has(done.cluster)
      }

      {
        roster.add_host(row)
        host_names.add(row.host)
        cluster_names.add(row.cluster)
      } catch e {
        fail file.locate(e)
      }
    }
  })

  roster
}

fn read_guests(edit roster: Roster, text: Str) {
  claim if succeeds { roster.adds_guests(old roster, rows_in<GuestRow>(text)) }

  with_rows<GuestRow>("guests.csv", text, (edit file) => {
    while file.next() is some(row) {
      invariant file.text == text, file.is_in_step(), roster.adds_guests(old roster, file.done)

      roster.add_guest(row) catch e { fail file.locate(e) }
    }
  })
}

fn read_guests_with_pins(edit roster: Roster, text: Str) -> List<Guest> {
  claim if succeeds { roster.adds_guests(old roster, rows_in<GuestRow>(text)) }
  claim if succeeds { result.map(guest => guest.row) == rows_in<GuestRow>(text) }

  var guests = List<Guest>()
  with_rows<GuestRow>("guests.csv", text, also_read: [pins.column], (edit file) => {
    pins.check_headings(file.column_names()) catch e { fail file.locate(e) }
    while file.next() is some(row) {
      invariant file.text == text, file.is_in_step(), roster.adds_guests(old roster, file.done)
      invariant guests.map(guest => guest.row) == file.done

      roster.add_guest(row) catch e { fail file.locate(e) }
      is_pinned = pins.is_pinned(file.optional_cell(pins.column)) catch e { fail file.locate(e) }
      guests.push(Guest { row, is_pinned })
    }
  })

  guests
}

fn read_marks(edit roster: Roster, text: Str) {
  claim if succeeds { roster.adds_marks(old roster, rows_in<MarkRow>(text)) }

  with_rows<MarkRow>("maintenance.csv", text, (edit file) => {
    while file.next() is some(row) {
      invariant file.text == text, file.is_in_step(), roster.adds_marks(old roster, file.done)

      roster.add_mark(row) catch e { fail file.locate(e) }
    }
  })
}

fn read_sizes(text: Str) -> List<MachineSize> {
  claim if succeeds { are_listed_sizes(result, rows_in<SizeRow>(text)) }

  var on_sale = Map<Name, MachineSize>()
  with_rows<SizeRow>("sizes.csv", text, (edit file) => {
    while file.next() is some(row) {
      invariant file.text == text, file.is_in_step()
      invariant are_listed_sizes(on_sale.values(), file.done)
      invariant every name, size in on_sale { size.name == name }

      if on_sale.has(row.size) {
        fail file.locate(BadRow { message: "size \"{row.size}\" is listed twice" })
      }

      if not (splits_evenly(row.cores, row.sockets)
          and splits_evenly(row.memory_mib, row.sockets)) {
        fail file.locate(BadRow {
          message: "cores and memory_mib must divide evenly over {row.sockets} sockets",
        })
      }

      on_sale[row.size] = MachineSize {
        name: row.size,
        cores: row.cores,
        memory: row.memory_mib,
        disk: row.disk_gib,
        sockets: row.sockets,
      }
    }
  })

  if on_sale.is_empty() {
    fail BadInput { file: "sizes.csv", line: none, message: "no size is on sale" }
  }

  on_sale.values()
}
