// A plan of moves, and the fleet as those moves leave it. Whatever proposes a move, it's checked
// here before it joins the plan.
import ./fit
import ./hosts { Host, Resource }
import ./inventory { Fleet, Guest, GuestRow, Member, PerSocket }
import ./names { Name }
import ./sizes { MachineSize }

// `guest` is a position in the plan's guests, and `socket` is its new cell for guests.csv.
pub data Proposal { guest: Int, to: Name, socket: PerSocket }

pub fn Proposal.applied_to(self, guest: GuestRow) -> GuestRow {
  GuestRow { ..guest, host: @to, socket: @socket }
}

// `guest` is as it was before the move, and `machines` is the count after it.
pub data Move {
  step: Int,
  guest: GuestRow,
  cluster: Name,
  to: Name,
  socket: PerSocket,
  machines: Int,
}

pub type BrokenRule =
  | pinned
  | moved_twice
  | wrong_host
  | other_cluster
  | maintenance
  | no_space
  | takes_reserve
  | costs_machine
  | no_gain
  | needless_move

pub type Plan {
  pub readonly size: MachineSize,
  pub readonly hosts: Map<Name, Member>,  // In the order in which `hosts` lists them.
  pub readonly guests: List<Guest>,       // With the moves so far written in.
  pub readonly machines: Int,
  pub readonly moves: List<Move> = [],
  moved: Set<Name> = Set(),
}

pub fn Plan.new(take fleet: Fleet, size: MachineSize) -> Plan {
  var members = Map<Name, Member>()
  for cluster in fleet.clusters {
    for host in cluster.hosts { members[host.name] = Member { cluster: cluster.name, host } }
  }

  machines = members.values().sum(member => machines_on(member.host, size))
  Plan { size, hosts: members, guests: fleet.guests, machines }
}

// Adds moves that together make `source` sell more. After a failure, the plan must be thrown away.
pub fn Plan.add_step(edit self, source: Name, proposals: [Proposal]) {
  step = if @moves.last() is some(last) { last.step + 1 } else { 1 }
  first = @moves.size
  before = machines_on(@hosts[source].host, @size)
  for proposal in proposals { @add_move(step, source, proposal) }

  host = @hosts[source].host
  if machines_on(host, @size) <= before { fail BrokenRule.no_gain }
  for move in @moves[first..] {
    if machines_on(with_guest(copy host, move.guest), @size) > before {
      fail BrokenRule.needless_move
    }
  }
}

fn Plan.add_move(edit self, step: Int, source: Name, proposal: Proposal) {
  guest = @guests[proposal.guest].row
  giver = @hosts[source]
  taker = @hosts[proposal.to]
  if @guests[proposal.guest].is_pinned { fail BrokenRule.pinned }
  if @moved.has(guest.guest) { fail BrokenRule.moved_twice }
  if guest.host != source or proposal.to == source { fail BrokenRule.wrong_host }
  if taker.cluster != giver.cluster { fail BrokenRule.other_cluster }
  if not giver.host.is_in_service() or not taker.host.is_in_service() {
    fail BrokenRule.maintenance
  }

  moved = proposal.applied_to(guest)
  lighter = without_guest(giver.host, guest)
  fuller = with_guest(taker.host, moved)
  if not keeps_reserve(fuller, moved) { fail BrokenRule.takes_reserve }

  gain = machines_on(lighter, @size) - machines_on(giver.host, @size)
  if gain < 0 or machines_on(fuller, @size) != machines_on(taker.host, @size) {
    fail BrokenRule.costs_machine
  }

  @machines += gain
  @moves.push(Move {
    step,
    guest,
    cluster: giver.cluster,
    to: proposal.to,
    socket: proposal.socket,
    machines: @machines,
  })

  @moved.add(guest.guest)
  @hosts[source].host = lighter
  @hosts[proposal.to].host = fuller
  @guests[proposal.guest].row = moved
}

pub fn machines_on(host: Host, size: MachineSize) -> Int { fit.fit_on(host, size).sellable }

// The guest is charged just as it would be if it were read from guests.csv.
pub fn with_guest(take host: Host, guest: GuestRow) -> Host {
  inventory.charge(edit host, guest) catch _ { fail BrokenRule.no_space }
  host
}

pub fn without_guest(take host: Host, guest: GuestRow) -> Host {
  for at, number in guest.socket.amounts {
    edit socket = host.sockets[number]
    socket.cores.release(guest.cores.amounts[at])
    socket.memory.release(guest.memory_mib.amounts[at])
  }

  host.disk.release(guest.disk_gib)
  host
}

fn keeps_reserve(host: Host, guest: GuestRow) -> Bool {
  Resource.all.all(resource => guest.total(resource) == 0 or not host.supply(resource).is_short())
}
