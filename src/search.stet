// Looks for the moves that make room for a size, a step at a time.
import ./charges { with_guest, without_guest }
import ./fleet { Cluster, Fleet, Guest }
import ./hosts { Host }
import ./names { Name }
import ./plan { Plan, Proposal, machines_on }
import ./records { GuestRow }
import ./sizes { MachineSize, Positive }
import ./vacancy { Vacancy }

// Goes on until there are `want` machines, the next step would pass `max_moves`, or every host is
// set aside. A step is never cut short, since part of one gains nothing. The next step is looked
// for even when no move is left, to learn whether it's the limit that ends the plan.
pub fn find_plan(fleet: Fleet, size: MachineSize, want: Int?, max_moves: Positive?) -> Plan {
  claim if max_moves is some(most) { result.moves.size <= most }

  // The limit is blamed only for a step that wouldn't fit, in a plan that is short of `want`.
  claim if result.left_out is some(moves) {
    max_moves is some(most) and result.moves.size + moves > most
  }

  claim if result.left_out is not none and want is some(enough) { result.machines < enough }

  var found = Plan(fleet, size), turns = Heap<Turn>()
  movable = movable_guests(fleet.guests)
  var searches = fleet.clusters.map(cluster => Search(cluster, movable, size))

  // A step changes only its own cluster, so the other clusters' turns stay as they are.
  for at, search in searches {
    if search.next_turn(at) is some(turn) { turns.push(turn, goes_before) }
  }

  while turns.pop(goes_before) is some(turn) {
    if want is some(enough) and found.machines >= enough { break }
    edit search = searches[turn.cluster_at]
    search.step(turn.host_at, edit found, max_moves) catch broken {
      panic("a step broke a rule: {broken.name}")
    }

    if found.left_out is not none { break }
    if search.next_turn(turn.cluster_at) is some(next) { turns.push(next, goes_before) }
  }

  found
}

// The positions of each host's guests that aren't pinned, in the order in which they are tried.
fn movable_guests(guests: [Guest]) -> Map<Name, List<Int>> {
  var by_host = Map<Name, List<Int>>()
  for at, guest in guests {
    if not guest.is_pinned { by_host.get_or_insert(guest.row.host, []).push(at) }
  }

  for _, edit positions in by_host {
    positions.sort_by(at => (-guests[at].row.total(:cores), -guests[at].row.total(:memory)))
  }

  by_host
}

// The host that is next in one cluster.
data Turn { stranded_cores: Int, cluster_at: Int, host_at: Int }

fn goes_before(a: Turn, b: Turn) -> Bool {
  (-a.stranded_cores, a.cluster_at) < (-b.stranded_cores, b.cluster_at)
}

// One cluster's search. Each list has an item for each host in service.
type Search { vacancies: List<Vacancy>, movable: List<List<Int>>, is_set_aside: List<Bool> }

fn Search.new(cluster: Cluster, movable: Map<Name, List<Int>>, size: MachineSize) -> Search {
  in_service = cluster.hosts.filter(host => host.is_in_service())
  Search {
    vacancies: in_service.map(host => Vacancy(host, size)),
    movable: in_service.map(host => movable.get(host.name) else []),
    is_set_aside: List.filled(in_service.size, false),
  }
}

fn Search.next_turn(self, cluster_at: Int) -> Turn? {
  var best: Turn? = none
  for host_at, each in @vacancies {
    if @is_set_aside[host_at] { continue }
    if best is some(rival) and rival.stranded_cores >= each.stranded_cores { continue }
    best = Turn { stranded_cores: each.stranded_cores, cluster_at, host_at }
  }

  best
}

// Adds a step that makes the source sell more, or else sets it aside. A step that would pass
// `max_moves` is only noted in the plan's `left_out`, and the search must then be thrown away.
fn Search.step(edit self, source: Int, edit found: Plan, max_moves: Positive?) {
  size = found.size
  var host = copy @vacancies[source].host, tried = List<Proposal>(), touched: List<Int> = [source]
  before = machines_on(host, size)
  for position in @movable[source] {
    guest = found.guests[position].row
    destination = vacancy.choose(@vacancies, source, guest, size) else continue
    edit taker = @vacancies[destination.host_at]
    proposal = Proposal { guest_at: position, to: taker.host.name, socket: destination.socket }
    taker = Vacancy(with_fitting_guest(copy taker.host, proposal.applied_to(guest)), size)
    host = without_guest(host, guest)
    tried.push(proposal)
    touched.push(destination.host_at)
    if machines_on(host, size) > before { break }
  }

  if machines_on(host, size) > before {
    kept = needed(tried, host, before, found)
    if max_moves is some(most) and found.moves.size + kept.size > most {
      found.left_out = kept.size
      return
    }

    found.add_step(host.name, kept)
    @movable[source].retain(position => not kept.any(move => move.guest_at == position))
  } else {
    @is_set_aside[source] = true
  }

  // This undoes each move that didn't join the plan.
  for at in touched {
    @vacancies[at] = Vacancy(found.hosts[@vacancies[at].host.name].host, size)
  }
}

// From the last move to the first, drops each without which the host still sells more than
// `before`.
fn needed(take moves: List<Proposal>, take host: Host, before: Int, found: Plan) -> List<Proposal> {
  for at in reverse 0..moves.size {
    undone = with_fitting_guest(host, found.guests[moves[at].guest_at].row)
    if machines_on(undone, found.size) > before {
      host = undone
      moves.remove(at)
    }
  }

  moves
}

fn with_fitting_guest(take host: Host, guest: GuestRow) -> Host {
  with_guest(host, guest) catch _ { panic("a guest fits where it was, and where it's sent") }
}
