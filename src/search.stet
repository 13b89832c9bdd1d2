// Looks for the moves that make room for a size, a step at a time.
import ./charges { with_guest, without_guest }
import ./ending { Ending, Shortfall }
import ./fleet { Cluster, Fleet, Guest }
import ./hosts { Host }
import ./names { Name }
import ./plan { Plan, Proposal, machines_on }
import ./records { GuestRow }
import ./sizes { MachineSize, Positive }
import ./vacancy { Vacancy }

pub data Outcome { plan: Plan, ending: Ending }

// Goes on until there are `want` machines, the next step would pass `max_moves`, or every host is
// set aside. A step is never cut short, since part of one gains nothing. The next step is looked
// for even when no move is left, to learn whether it's the limit that ends the plan.
pub fn find_plan(fleet: Fleet, size: MachineSize, want: Int?, max_moves: Positive?) -> Outcome {
  claim if max_moves is some(most) { result.plan.moves.size <= most }

  // The limit is blamed only for a step that wouldn't fit, in a plan that is short of `want`.
  claim if result.ending.left_out is some(moves) {
    max_moves is some(most) and result.plan.moves.size + moves > most
  }

  claim if result.ending.left_out is not none and want is some(enough) {
    result.plan.machines < enough
  }

  // A shortfall is reported just when the plan doesn't reach `want`, and with the plan's own count.
  claim result.ending.shortfall
    == if want is some(enough) and result.plan.machines < enough {
      Shortfall { machines: result.plan.machines, want: enough }
    } else {
      none
    }

  var plan = Plan(fleet, size), turns = Heap<Turn>(), left_out: Int? = none
  movable = movable_guests(fleet.guests)
  var searches = fleet.clusters.map(cluster => Search(cluster, movable, size))

  // A step changes only its own cluster, so the other clusters' turns stay as they are.
  for at, search in searches {
    if search.next_turn(at) is some(turn) { turns.push(turn, goes_before) }
  }

  while turns.pop(goes_before) is some(turn) {
    if want is some(enough) and plan.machines >= enough { break }
    edit search = searches[turn.cluster_at]
    if search.find_step(turn.source_at, plan) is some(step) {
      if max_moves is some(most) and plan.moves.size + step.moves.size > most {
        left_out = step.moves.size
        break
      }

      plan.add_step(step.source, step.moves) catch broken {
        panic("a step broke a rule: {broken.name}")
      }

      search.record(turn.source_at, step, plan)
    } else {
      search.set_aside(turn.source_at)
    }

    if search.next_turn(turn.cluster_at) is some(next) { turns.push(next, goes_before) }
  }

  ending = Ending(plan.machines, want, left_out)
  Outcome { plan, ending }
}

// The positions of each host's guests that aren't pinned, in the order in which they are tried.
fn movable_guests(guests: [Guest]) -> Map<Name, List<Int>> {
  var by_host = Map<Name, List<Int>>()
  for at, guest in guests {
    if not guest.is_pinned { by_host.get_or_insert(guest.row.host, []).push(at) }
  }

  for _, edit positions in by_host {
    positions.sort_by(at => (-guests[at].row.total(:cores), -guests[at].row.total(:memory)))
  }

  by_host
}

// The source that is next in one cluster.
data Turn { stranded_cores: Int, cluster_at: Int, source_at: Int }

fn goes_before(a: Turn, b: Turn) -> Bool {
  (-a.stranded_cores, a.cluster_at) < (-b.stranded_cores, b.cluster_at)
}

// One cluster's search. Every host in service has a vacancy, and is a source until it's set aside.
type Search { vacancies: List<Vacancy>, sources: List<Source> }

// A host whose guests may be moved off it. `movable` has the positions of those that are left.
data Source { host_at: Int, movable: List<Int> }

fn Search.new(cluster: Cluster, movable: Map<Name, List<Int>>, size: MachineSize) -> Search {
  in_service = cluster.hosts.filter(host => host.is_in_service())
  Search {
    vacancies: in_service.map(host => Vacancy(host, size)),
    sources: List.filled_by(in_service.size, host_at => Source {
      host_at,
      movable: movable.get(in_service[host_at].name) else [],
    }),
  }
}

fn Search.next_turn(self, cluster_at: Int) -> Turn? {
  var best: Turn? = none
  for source_at, source in @sources {
    stranded_cores = @vacancies[source.host_at].stranded_cores
    if best is some(rival) and rival.stranded_cores >= stranded_cores { continue }
    best = Turn { stranded_cores, cluster_at, source_at }
  }

  best
}

fn Search.set_aside(edit self, source_at: Int) { _ = @sources.remove(source_at) }

// Moves that make `source` sell more. `takers` has the position of each host that one was tried on.
data Step { source: Name, moves: List<Proposal>, takers: List<Int> }

// Tries the source's guests in turn until it sells more, and returns none if it never does. Either
// way, the search is left as it was.
fn Search.find_step(edit self, source_at: Int, plan: Plan) -> Step? {
  source = @sources[source_at]
  var host = copy @vacancies[source.host_at].host
  var moves = List<Proposal>(), replaced = List<(Int, Vacancy)>()
  before = machines_on(host, plan.size)
  for guest_at in source.movable {
    guest = plan.guests[guest_at].row
    destination = vacancy.choose(@vacancies, source.host_at, guest, plan.size) else continue
    edit taker = @vacancies[destination.host_at]
    move = Proposal { guest_at, to: taker.host.name, socket: destination.socket }
    fuller = Vacancy(with_fitting_guest(copy taker.host, move.applied_to(guest)), plan.size)
    replaced.push((destination.host_at, replace(edit taker, fuller)))
    host = without_guest(host, guest)
    moves.push(move)
    if machines_on(host, plan.size) > before { break }
  }

  takers = replaced.map(((host_at, _)) => host_at)
  while replaced.pop() is some((host_at, was)) { @vacancies[host_at] = was }
  if machines_on(host, plan.size) <= before { return none }
  Step { source: host.name, moves: needed(moves, host, before, plan), takers }
}

// Catches up with a step that has joined the plan.
fn Search.record(edit self, source_at: Int, step: Step, plan: Plan) {
  edit source = @sources[source_at]
  source.movable.retain(guest_at => not step.moves.any(move => move.guest_at == guest_at))
  for host_at in [source.host_at] + step.takers {
    @vacancies[host_at] = Vacancy(plan.hosts[@vacancies[host_at].host.name].host, plan.size)
  }
}

// From the last move to the first, drops each without which the host still sells more than
// `before`.
fn needed(take moves: List<Proposal>, take host: Host, before: Int, plan: Plan) -> List<Proposal> {
  for at in reverse 0..moves.size {
    undone = with_fitting_guest(host, plan.guests[moves[at].guest_at].row)
    if machines_on(undone, plan.size) > before {
      host = undone
      moves.remove(at)
    }
  }

  moves
}

fn with_fitting_guest(take host: Host, guest: GuestRow) -> Host {
  with_guest(host, guest) catch _ { panic("a guest fits where it was, and where it's sent") }
}
