// Plans for drawn fleets, which are compared with the model and replayed a move at a time.
import random
import server/scenarios { run_command }
import ./ending { limit_line }
import ./main { planned, with_no_fleet, write_model }
import ./model { Model, Move }

// Checks a plan's CSV, its tables, its messages and its exit code, and returns its rows.
fn expect_plan_as_modeled(
  fleet: Model,
  want: Int?,
  cluster: Text?,
  max_moves: Int? = none,
) -> List<Text> {
  expected = fleet.plan(want, cluster, max_moves)
  var command = "moves fleet --size b"
  if want is some(count) { command.add(" --want {count}") }
  if cluster is some(name) { command.add(" --cluster {name}") }
  if max_moves is some(most) { command.add(" --max-moves {most}") }
  exit_code: u8 = if want is some(count) and expected.machines < count { 4 } else { 0 }
  var messages = ""
  if fleet.step_left_out(want, cluster, max_moves) is some(moves) {
    messages.add(limit_line(if moves == 1 { "1 move" } else { "{moves} moves" }))
  }

  if want is some(count) and exit_code == 4 {
    machines = if expected.machines == 1 { "1 machine" } else { "{expected.machines} machines" }
    messages.add("stranded: the plan reaches only {machines}, of the {count} wanted\n")
  }

  as_csv = run_command("{command} --csv")
  expect as_csv.exit_code == exit_code
  expect as_csv.stdout == planned(expected.rows.map(row => row[..])).stdout
  expect as_csv.stderr == messages

  as_tables = run_command(command)
  lines = as_tables.stdout.lines().map(line => line.words().list().join(","))
  expect as_tables.exit_code == exit_code and as_tables.stderr == messages
  expect lines[0].starts_with("The,plan,has,{expected.rows.size},move")
  expect lines[0].contains(".,{expected.pinned},guest")
  expect lines[4..lines.size - 5] == expected.rows
  expect lines.last_items(2) == expected.changes
  expected.rows
}

test "every plan agrees with a plain model" with scenarios {
  with_no_fleet(() => {
    var rng = random.new(1), rows = List<Text>()
    for _ in 0..400 {
      fleet = model.draw_crowded(edit rng)
      want: Int? = if rng.chance(0.3) { 1 + rng.below(8) } else { none }
      cluster: Text? = if rng.chance(0.2) { fleet.last_cluster() } else { none }
      write_model(fleet)
      rows += expect_plan_as_modeled(fleet, want, cluster)
    }

    // The plans really do have later steps, and guests in several parts.
    expect rows.count(row => row.starts_with("3,")) >= 20
    expect rows.count(row => row.has('+')) >= 20
  })
}

test "a plan agrees with the model at every limit, and is the start of the full one"
    with scenarios {
  with_no_fleet(() => {
    var rng = random.new(3), between_steps = 0, inside_steps = 0
    for _ in 0..200 {
      fleet = model.draw_crowded(edit rng)
      want: Int? = if rng.chance(0.3) { 1 + rng.below(8) } else { none }
      cluster: Text? = if rng.chance(0.2) { fleet.last_cluster() } else { none }
      write_model(fleet)
      full = expect_plan_as_modeled(fleet, want, cluster)
      for most in 1..=full.size + 1 {
        rows = expect_plan_as_modeled(fleet, want, cluster, most)
        expect rows.size <= most and rows == full[..rows.size]
        if most >= full.size {
          expect rows == full
        } else if rows.size == most {
          between_steps += 1
        } else {
          inside_steps += 1
        }
      }
    }

    // The limits really do fall both between steps and inside them.
    expect between_steps >= 30 and inside_steps >= 30
  })
}

fn number_in(cell: Str) -> Int { cell.to_int() else panic("the cell holds a number") }

// Writes the moves into guests.csv, and returns what `hosts` then says that each host sells.
fn sold_after(fleet: Model, moves: [Move]) -> Map<Text, Int> {
  write_model(fleet.after(moves))
  outcome = run_command("hosts fleet --size b --csv")
  expect outcome.exit_code == 0
  rows = outcome.stdout.lines()[1..].map(line => line.split(',').list())
  Map.of(rows, cells => ("{cells[2]}", number_in(cells[3])))
}

// This goes by what's printed, and not by how the moves were chosen. Returns how many there are.
fn expect_safe_plan(fleet: Model, options: Str = "") -> Int {
  var done = List<Move>(), sold = sold_after(fleet, [])
  output = run_command("moves fleet --size b --csv {options}").stdout
  rows = output.lines()[1..].map(line => line.split(',').list())
  for step in rows.chunks_by(cells => number_in(cells[0])) {
    first = done.size
    at_start = sold.values().sum()
    for cells in step {
      move = Move {
        guest: number_in(cells[1][1..]),
        to: cells[6],
        sockets: cells[7].split('+').map(cell => number_in(cell)),
      }

      expect fleet.may_make(move) and done.all(earlier => earlier.guest != move.guest)
      done.push(move)
      now = sold_after(fleet, done)
      expect now.values().sum() == number_in(cells[8])
      expect now.all((host, machines) => machines >= sold[host])
      expect not fleet.after(done).is_in_reserve(move.guest)
      sold = now
    }

    expect sold.values().sum() > at_start
    for at in first..done.size {
      expect sold_after(fleet, done[..at] + done[at + 1..]).values().sum() == at_start
    }
  }

  done.size
}

test "a plan can stop after any move, harms no host, and has no move to spare" with scenarios {
  with_no_fleet(() => {
    var rng = random.new(2), moves = 0
    for _ in 0..200 { moves += expect_safe_plan(model.draw_crowded(edit rng)) }
    expect moves >= 200
  })
}

test "a limited plan is as safe, and each of its steps still gains" with scenarios {
  with_no_fleet(() => {
    var rng = random.new(4), moves = 0
    for _ in 0..200 {
      most = 1 + rng.below(3)
      made = expect_safe_plan(model.draw_crowded(edit rng), "--max-moves {most}")
      expect made <= most
      moves += made
    }

    expect moves >= 100
  })
}
