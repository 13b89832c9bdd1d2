import ./helpers { files_of }
import ./hosts { Amount }
import ./inventory

fn plan_for(hosts: [Str], guests: [Str], marks: [Str] = []) -> Plan {
  fleet = inventory.parse_fleet(files_of(hosts, guests, marks, extra: "pinned"), :with_guests)
  Plan(fleet, fleet.sizes[0])
}

fn send(guest_at: Int, to: Name, socket: Amount = 0) -> Proposal {
  Proposal { guest_at, to, socket: PerSocket { amounts: [socket] } }
}

test "steps are numbered, and each move has the count after it" {
  var plan = plan_for(
    ["a,east,8,8,8,0", "b,east,8,8,8,0", "c,east,6+9,6+9,20,0"],
    ["x,a,0,1,1,1,", "y,a,0,2,2,2,", "z,b,0,1,1,1,"],
  )

  plan.add_step("a", [send(0, "c"), send(1, "c")])
  plan.add_step("b", [send(2, "c", 1)])
  expect plan.moves.map(move => "{move.step} {move.row.guest} {move.row.host} {move.machines}")
    == ["1 x a 1", "1 y a 2", "2 z b 3"]

  rewritten = plan_for(
    ["a,east,8,8,8,0", "b,east,8,8,8,0", "c,east,6+9,6+9,20,0"],
    ["x,c,0,1,1,1,", "y,c,0,2,2,2,", "z,c,1,1,1,1,"],
  )

  expect plan.hosts == rewritten.hosts and plan.guests == rewritten.guests
  expect plan.machines == rewritten.machines
}

// Tries to move the only guest of host a to host b.
fn broken_by(b: Str, guest: Str = "g,a,0,2,2,2,", marks: [Str] = []) -> BrokenRule? {
  var plan = plan_for(["a,east,8,8,8,0", "b,{b}"], [guest], marks)
  plan.add_step("a", [send(0, "b")]) catch broken { return broken }
  none
}

test "a move that breaks a rule is refused" {
  expect broken_by("east,2,2,2,0") is none
  expect broken_by("east,2,2,2,0", "g,a,0,2,2,2,yes") == :pinned
  expect broken_by("east,2,2,2,0", "g,b,0,2,2,2,") == :wrong_host
  expect broken_by("west,2,2,2,0") == :other_cluster
  expect broken_by("east,2,2,2,0", marks: [each("a,", "b,")]) == :maintenance
  expect broken_by(each("east,1+2,2+2,2,0", "east,2+2,1+2,2,0", "east,2,2,1,0")) == :no_space
  expect broken_by(each("east,2,4,4,1", "east,4,2,4,1", "east,4,4,2,1")) == :takes_reserve
  expect broken_by("east,9,99,99,0") == :costs_machine
}

test "a step has to gain, with no move to spare, and no guest moves twice" {
  start = plan_for(
    ["a,east,9,9,9,0", "b,east,7,7,7,0", "c,east,7,7,7,0"],
    ["x,a,0,1,1,1,", "y,a,0,2,2,2,"],
  )

  var idle = copy start, short = copy start, wasteful = copy start, restless = copy start
  expect idle.add_step("a", []) fails :no_gain
  expect short.add_step("a", [send(0, "b")]) fails :no_gain
  expect wasteful.add_step("a", [send(0, "b"), send(1, "b")]) fails :needless_move
  restless.add_step("a", [send(1, "b")])
  expect restless.add_step("b", [send(1, "c")]) fails :moved_twice
}
