// A plan of moves, and the fleet as those moves leave it. Whatever proposes a move, it's checked
// here before it joins the plan.
import ./charges { with_guest, without_guest }
import ./fleet { Fleet, Guest, Member }
import ./hosts { Host, Resource }
import ./listing { Listing, is_within }
import ./names { Name }
import ./records { GuestRow, HostRow, PerSocket }
import ./room
import ./rules { most_sellable }
import ./safety { has_reserve_for, is_needed, is_within_cluster }
import ./sizes { MachineSize }

// `guest_at` is a position in the plan's guests, and `socket` is its new cell for guests.csv.
pub data Proposal { guest_at: Int, to: Name, socket: PerSocket }

pub fn Proposal.applied_to(self, guest: GuestRow) -> GuestRow {
  GuestRow { ..guest, host: @to, socket: @socket }
}

// `row` is the guest's as it was before the move, and `machines` is the count after it.
pub data Move {
  step: Int,
  row: GuestRow,
  cluster: Name,
  to: Name,
  socket: PerSocket,
  machines: Int,
}

pub type BrokenRule =
  | pinned
  | moved_twice
  | wrong_host
  | other_cluster
  | maintenance
  | no_space
  | takes_reserve
  | costs_machine
  | no_gain
  | needless_move

pub type Plan {
  pub readonly size: MachineSize,
  pub readonly hosts: Map<Name, Member>,  // In the order in which `hosts` lists them.
  pub readonly guests: List<Guest>,       // With the moves so far written in.
  pub readonly machines: Int,
  pub readonly moves: List<Move> = [],
  moved: Set<Name> = Set(),
}
  claim @machines == @hosts.values().sum(member => most_sellable(member.host, @size))
  claim every name, member in @hosts { member.host.name == name }

  // No guest moves twice, leaves its cluster, or goes to or from a host under maintenance.
  claim @moves.all_distinct(move => move.row.guest)
  claim every move in @moves { @moved.has(move.row.guest) }
  claim every move in @moves { is_within_cluster(move, @hosts) }

pub fn Plan.new(take fleet: Fleet, size: MachineSize) -> Plan {
  // The plan starts from exactly the fleet's hosts and guests.
  claim result.size == size, result.guests == (old fleet).guests, result.moves.size == 0
  claim every cluster in (old fleet).clusters {
    every host in cluster.hosts {
      result.hosts.get(host.name) == Member { cluster: cluster.name, host }
    }
  }

  claim every _, member in result.hosts {
    any cluster in (old fleet).clusters {
      cluster.name == member.cluster and cluster.hosts.has(member.host)
    }
  }

  var members = Map<Name, Member>()
  for cluster in fleet.clusters {
    for host in cluster.hosts {
      if members.has(host.name) { panic("a fleet has each host once") }
      members[host.name] = Member { cluster: cluster.name, host }
    }
  }

  machines = members.values().sum(member => machines_on(member.host, size))
  Plan { size, hosts: members, guests: fleet.guests, machines }
}

// Adds moves that together make `source` sell more. After a failure, the plan must be thrown away.
pub fn Plan.add_step(edit self, source: Name, proposals: [Proposal]) {
  claim @size == old @size
  claim if succeeds {
    (old @moves).is_prefix_of(@moves) and @moves.size == old @moves.size + proposals.size
  }

  // The source sells more, and wouldn't if any one of the step's guests had stayed.
  claim if succeeds {
    most_sellable(@hosts[source].host, @size) > most_sellable((old @hosts)[source].host, @size)
  }

  claim if succeeds {
    every at in old @moves.size..@moves.size {
      @moves[at].row.host == source
        and is_needed(@moves[at].row, @hosts[source].host, (old @hosts)[source].host, @size)
    }
  }

  step = if @moves.last() is some(last) { last.step + 1 } else { 1 }
  first = @moves.size
  before = machines_on(@hosts[source].host, @size)
  for proposal in proposals {
    invariant every later in first..@moves.size { @moves[later].row.host == source }

    @add_move(step, source, proposal)
  }

  host = @hosts[source].host
  if machines_on(host, @size) <= before { fail BrokenRule.no_gain }
  for at in first..@moves.size {
    invariant every done in first..at {
      is_needed(@moves[done].row, host, (old @hosts)[source].host, @size)
    }

    undone = with_guest(copy host, @moves[at].row) catch _ { fail BrokenRule.no_space }
    if machines_on(undone, @size) > before { fail BrokenRule.needless_move }
  }
}

fn Plan.add_move(edit self, step: Int, source: Name, proposal: Proposal) {
  claim @size == old @size

  // One row is added, for a guest that isn't pinned, and is written into that guest alone.
  claim if succeeds {
    was = (old @guests)[proposal.guest_at]
    move = @moves[old @moves.size]
    @moves == old @moves + [move]
      and move.row == was.row
      and move.row.host == source
      and move.machines == @machines
      and not was.is_pinned
      and @guests == (old @guests).with_item_at(proposal.guest_at, Guest {
        ..was,
        row: GuestRow { ..was.row, host: move.to, socket: move.socket },
      })
      and is_within(@guests[proposal.guest_at].row, @hosts[move.to].host.sockets.size)
      and has_reserve_for(@hosts[move.to].host, move.row)
  }

  // No host loses a machine, and only the source gains any.
  claim if succeeds {
    @hosts.size == old @hosts.size and every name, was in old @hosts {
      @hosts.has(name)
        and @hosts[name].cluster == was.cluster
        and most_sellable(@hosts[name].host, @size) >= most_sellable(was.host, @size)
        and (name == source
          or most_sellable(@hosts[name].host, @size) == most_sellable(was.host, @size))
    }
  }

  // A host that was as the files describe it still is, once the move is written into guests.csv.
  claim every files: Listing, row: HostRow {
    if succeeds
        and files.guests == (old @guests).map(guest => guest.row)
        and (old @hosts).has(row.host)
        and files.describes((old @hosts)[row.host].host, row) {
      Listing { ..files, guests: @guests.map(guest => guest.row) }.describes(
        @hosts[row.host].host,
        row,
      )
    }
  }

  guest = @guests[proposal.guest_at].row
  giver = @hosts[source]
  taker = @hosts[proposal.to]
  if @guests[proposal.guest_at].is_pinned { fail BrokenRule.pinned }
  if @moved.has(guest.guest) { fail BrokenRule.moved_twice }
  if guest.host != source or proposal.to == source { fail BrokenRule.wrong_host }
  if taker.cluster != giver.cluster { fail BrokenRule.other_cluster }
  if not giver.host.is_in_service() or not taker.host.is_in_service() {
    fail BrokenRule.maintenance
  }

  moved = proposal.applied_to(guest)
  lighter = without_guest(giver.host, guest)
  fuller = with_guest(taker.host, moved) catch _ { fail BrokenRule.no_space }
  if not keeps_reserve(fuller, moved) { fail BrokenRule.takes_reserve }

  gain = machines_on(lighter, @size) - machines_on(giver.host, @size)
  if gain < 0 or machines_on(fuller, @size) != machines_on(taker.host, @size) {
    fail BrokenRule.costs_machine
  }

  @machines += gain
  @moves.push(Move {
    step,
    row: guest,
    cluster: giver.cluster,
    to: proposal.to,
    socket: proposal.socket,
    machines: @machines,
  })

  @moved.add(guest.guest)
  @hosts[source].host = lighter
  @hosts[proposal.to].host = fuller
  @guests[proposal.guest_at].row = moved
}

pub fn machines_on(host: Host, size: MachineSize) -> Int {
  claim result == most_sellable(host, size)

  room.on_host(host, size).machines
}

fn keeps_reserve(host: Host, guest: GuestRow) -> Bool {
  claim if result { has_reserve_for(host, guest) }

  Resource.all.all(resource => guest.total(resource) == 0 or not host.supply(resource).is_short())
}
