// These tests run the real main on a simulated machine whose folder `fleet` holds the files.
import random
import server/scenarios { CommandResult, run_command, write_file }
import ./helpers { files_of }
import ./inventory { Files }
import ./model { Model, Move }

const demo_folder = embed "../demo/"
pub const demo = files_in(demo_folder, "")
const crowded = files_in(demo_folder, "crowded/")

fn files_in(folder: [(Str, [u8])], prefix: Str) -> Files {
  texts = ["hosts", "guests", "maintenance", "sizes"].map(name => {
    file = folder.first_where(file => file.0 == "{prefix}{name}.csv") else panic("it's in demo/")
    file.1.utf8_lossy()
  })

  Files { hosts: texts[0], guests: texts[1], maintenance: texts[2], sizes: texts[3] }
}

pub fn with_fleet(fleet: Files, scene: fn()) {
  scenarios.run(
    main,
    autostart: false,
    files: [
      ("fleet/hosts.csv", fleet.hosts),
      ("fleet/guests.csv", fleet.guests),
      ("fleet/maintenance.csv", fleet.maintenance),
      ("fleet/sizes.csv", fleet.sizes),
    ],
    scene,
  )
}

// For a test that writes its own files.
pub fn with_no_fleet(scene: fn()) { scenarios.run(main, autostart: false, scene) }

pub fn printed(text: Str) -> CommandResult { CommandResult { stdout: "{text}\n" } }

pub fn refused(exit_code: u8, message: Str) -> CommandResult {
  CommandResult { exit_code, stderr: "stranded: {message}\n" }
}

test "bad or missing input prints no report" with scenarios {
  with_fleet(demo, () => {
    expect run_command("sizes x") == refused(2, `"x/hosts.csv": no such file or folder`)
    expect run_command("sizes").exit_code == 2
    write_file("fleet/maintenance.csv", "host,reason\ne9,\n")
    expect run_command("sizes fleet")
      == refused(1, `maintenance.csv:2: host "e9" isn't in hosts.csv`)
    write_file("fleet/guests.csv", "")
    expect run_command("sizes fleet") == refused(1, `guests.csv: the header has no column "guest"`)
  })
}

// Checks that every command refuses the fleet, whatever its options.
pub fn expect_always_refused(message: Str) {
  for command in [
    "sizes fleet",
    "clusters fleet",
    "clusters fleet --size large",
    "clusters fleet --size unknown",
    "hosts fleet",
    "hosts fleet --size large --cluster north",
    "moves fleet --size large",
  ] {
    expect run_command(command) == refused(1, message)
    expect run_command("{command} --csv") == refused(1, message)
  }
}

pub fn write_model(fleet: Model) {
  for (name, text) in fleet.files() { write_file("fleet/{name}", text) }
}

const move_header = "step,guest,cores,memory_mib,cluster,from,to,socket,machines"

pub const three_sizes: [Str] = ["small,1,2,8192,20", "big,1,8,32768,100", "wide,2,16,65536,100"]

fn planned(rows: [Str]) -> CommandResult {
  CommandResult { stdout: "{move_header}\n" + rows.map(row => "{row}\n").join("") }
}

test "a plan shows its moves, and what it does to every size" with scenarios {
  with_fleet(crowded, () => {
    expect run_command("moves fleet --size huge") == printed("""
      The plan has 2 moves. 1 guest is pinned.

      huge: 64 cores and 262144 MiB on 2 sockets, with 800 GiB of disk
      step  guest    cores  memory_mib  cluster  from  to  socket  machines
      1     db-1        24       98304  west     w2    w3  0+1            0
      1     cache-1     14       57344  west     w2    w1  0              1

      Machines for sale. Sizes are alternatives for the same cores, so don't add them.
      size   before  after
      small      69     69
      large       7      6
      huge        0      1
      """)
  })
}

test "a guest that needn't move stays where it is" with scenarios {
  hosts = ["a,east,8+8,32768+32768,1000,0", "b,east,8+8,32768+32768,1000,0"]
  guests = ["a1,a,0,2,8192,20,", "a2,a,1,6,24576,20,", "b1,b,0,4,16384,20,", "b2,b,1,5,20480,20,"]
  with_fleet(files_of(hosts, guests, sizes: three_sizes, extra: "pinned"), () => {
    expect run_command("moves fleet --size big --csv") == planned(["1,a1,2,8192,east,a,b,1,1"])
  })
}

test "several guests that needn't move stay where they are" with scenarios {
  hosts = ["a,east,8+8,32768+32768,1000,0", "b,east,8,32768,1000,0", "c,east,8,32768,1000,0"]
  guests = [
    "y,a,0,2,8192,20,", "x,a,0,3,12288,20,", "p,a,1,4,16384,20,", "q,a,1,1,4096,20,",
    "r,a,1,1,4096,20,", "b1,b,0,4,16384,20,", "c1,c,0,3,12288,20,",
  ]

  with_fleet(files_of(hosts, guests, sizes: three_sizes, extra: "pinned"), () => {
    expect run_command("moves fleet --size big --csv")
      == planned(["1,x,3,12288,east,a,c,0,0", "1,y,2,8192,east,a,c,0,1"])
  })
}

test "a guest passes over every host that can't take it" with scenarios {
  hosts = [
    "a,east,8,32768,1000,0",
    "marked,east,2,32768,1000,0",
    "far,west,2,32768,1000,0",
    "kept,east,3,32768,1000,34",
    "split,east,3+1,4096+32768,1000,0",
    "nodisk,east,4,32768,19,0",
    "sells,east,9,65536,1000,0",
    "ok,east,5+5,32768+32768,1000,0",
  ]

  fleet = files_of(hosts, ["g,a,0,2,8192,20,"], ["marked,fan"], three_sizes, extra: "pinned")
  with_fleet(fleet, () => {
    expect run_command("moves fleet --size big --csv") == planned(["1,g,2,8192,east,a,ok,0,2"])
  })
}

test "a guest's new cell has a socket for each part" with scenarios {
  hosts = ["a,east,12+12,49152+49152,1000,0", "b,east,7+3+6,32768+32768+32768,1000,0"]
  guests = [
    "gpu,a,0,4,16384,50,yes", "twice,a,1+1,2+3,8192+12288,50,no", "span,a,1+0,5+1,20480+4096,50,",
  ]

  with_fleet(files_of(hosts, guests, sizes: three_sizes, extra: "pinned"), () => {
    expect run_command("moves fleet --size wide --csv")
      == planned(["1,span,6,24576,east,a,b,2+1,0", "1,twice,5,20480,east,a,b,0+0,1"])
  })
}

test "a plan stops at what's wanted, or says how far it got" with scenarios {
  hosts = [
    "e1,east,8,32768,1000,0", "e2,east,8,32768,1000,0", "e3,east,8,32768,1000,0",
    "e4,east,8,32768,1000,0", "w1,west,8,32768,1000,0", "w2,west,8,32768,1000,0",
    "w3,west,8,32768,1000,0",
  ]
  guests = [
    "a,e1,0,1,4096,20,yes", "b,e1,0,1,4096,20,", "c,e2,0,3,12288,20,", "d,e3,0,5,20480,20,",
    "u,w1,0,2,8192,20,", "v,w2,0,2,8192,20,",
  ]

  with_fleet(files_of(hosts, guests, sizes: three_sizes, extra: "pinned"), () => {
    expect run_command("moves fleet --size big --want 4 --csv")
      == planned(["1,u,2,8192,west,w1,w2,0,3", "2,c,3,12288,east,e2,e3,0,4"])
    expect run_command("moves fleet --size big --want 2 --csv") == planned([])
    expect run_command("moves fleet --size big --cluster east --want 3 --csv") == CommandResult {
      ..refused(4, "the plan reaches only 2 machines, of the 3 wanted"),
      stdout: planned(["1,c,3,12288,east,e2,e3,0,2"]).stdout,
    }

    west = run_command("moves fleet --size big --cluster west --want 4294967295")
    expect west.exit_code == 4
    expect west.stdout.starts_with("The plan has 1 move. 0 guests are pinned.\n")
    expect west.stdout.contains("small      10     10\n")
  })
}

test "a plan needs a size, and a count and a cluster that make sense" with scenarios {
  with_fleet(demo, () => {
    bad_counts = ["0", "-1", "4294967296", "1.5", "many"].flat_map(n => {
      ["--size huge --want {n}", "--size huge --max-moves {n}"]
    })

    for options in bad_counts + ["", "--want 1", "--size Huge", "--size huge --cluster south"] {
      outcome = run_command("moves fleet {options}")
      expect (outcome.exit_code, outcome.stdout) == (2, "")
    }
  })
}

// The full plan for "big" has steps of 2 moves, 1 move and 1 move.
pub fn busy_fleet(pin_heading: Str = "pinned") -> Files {
  files_of(
    hosts: [
      "e1,east,16,65536,500,0", "e2,east,16,65536,500,0", "e3,east,16,65536,500,0",
      "e4,east,16,65536,500,0", "w1,west,16,65536,500,0", "w2,west,16,65536,500,0",
    ],
    guests: [
      "a,e1,0,4,4096,10,", "b,e1,0,2,2048,10,", "c,e2,0,8,8192,10,", "d,e3,0,9,9216,10,yes",
      "e,e4,0,8,8192,10,", "f,w1,0,7,7168,10,", "g,w2,0,9,9216,10,",
    ],
    sizes: ["small,1,4,4096,10", "big,1,16,16384,100"],
    extra: pin_heading,
  )
}

test "a plan ends at its limit or at what's wanted, whichever comes first" with scenarios {
  with_fleet(busy_fleet(), () => {
    command = "moves fleet --size big --csv"
    three = planned([
      "1,a,4,4096,east,e1,e3,0,0", "1,b,2,2048,east,e1,e3,0,1", "2,f,7,7168,west,w1,w2,0,2",
    ])

    expect run_command(command).stdout == "{three.stdout}3,c,8,8192,east,e2,e4,0,3\n"
    expect run_command("{command} --max-moves 4294967295") == run_command(command)
    expect run_command("{command} --max-moves 3")
      == CommandResult { ..three, stderr: limit_line("1 move") }
    expect run_command("{command} --max-moves 4294967295 --want 2") == three
    expect run_command("{command} --max-moves 3 --want 2") == three
    expect run_command("{command} --max-moves 3 --want 3") == CommandResult {
      exit_code: 4,
      stdout: three.stdout,
      stderr: limit_line("1 move")
        + "stranded: the plan reaches only 2 machines, of the 3 wanted\n",
    }
  })
}

fn limit_line(moves: Str) -> Text {
  "stranded: --max-moves ended the plan: the next step needs {moves}\n"
}

test "a plan says that its limit ended it, even if it used every move" with scenarios {
  with_fleet(busy_fleet(), () => {
    expect run_command("moves fleet --size big --max-moves 1 --csv")
      == CommandResult { ..planned([]), stderr: limit_line("2 moves") }
    expect run_command("moves fleet --size big --max-moves 2 --want 2 --csv") == CommandResult {
      exit_code: 4,
      stdout: planned(["1,a,4,4096,east,e1,e3,0,0", "1,b,2,2048,east,e1,e3,0,1"]).stdout,
      stderr: limit_line("1 move") + "stranded: the plan reaches only 1 machine, of the 2 wanted\n",
    }
  })
}

test "a limited plan's counts describe the moves that are printed" with scenarios {
  with_fleet(busy_fleet(), () => {
    outcome = run_command("moves fleet --size big --max-moves 2")
    expect (outcome.exit_code, outcome.stderr) == (0, limit_line("1 move"))
    expect outcome.stdout
      == printed("""
        The plan has 2 moves. 1 guest is pinned.

        big: 16 cores and 16384 MiB on 1 socket, with 100 GiB of disk
        step  guest  cores  memory_mib  cluster  from  to  socket  machines
        1     a          4        4096  east     e1    e3  0              0
        1     b          2        2048  east     e1    e3  0              1

        Machines for sale. Sizes are alternatives for the same cores, so don't add them.
        size   before  after
        small      10     11
        big         0      1
        """).stdout
  })
}

test "a limit never leaves a move that gains nothing" with scenarios {
  with_fleet(busy_fleet(), () => {
    expect run_command("moves fleet --size big --max-moves 1 --csv")
      == CommandResult { ..planned([]), stderr: limit_line("2 moves") }
    short = run_command("moves fleet --size big --max-moves 1 --want 1")
    expect short.exit_code == 4
    expect short.stderr
      == limit_line("2 moves") + "stranded: the plan reaches only 0 machines, of the 1 wanted\n"
    expect short.stdout.starts_with("The plan has 0 moves.")
    expect short.stdout.ends_with("small      10     10\nbig         0      0\n")
  })
}

test "moves that are tried and undone use up none of the limit" with scenarios {
  hosts = [
    "h0,east,8+8,32768+32768,500,0", "h1,east,8+8,32768+32768,500,0", "h2,east,7,32768,500,0",
    "h3,east,8,32768,500,0", "w1,west,16,65536,500,0",
  ]

  guests = [
    "p,h0,0,1,1024,10,yes", "q,h0,1,1,1024,10,yes", "r,h0,1,2,2048,10,", "s,h1,0,1,1024,10,yes",
    "x,h1,0,3,3072,10,", "y,h1,1,2,2048,10,", "z,h3,0,2,2048,10,",
  ]

  with_fleet(files_of(hosts, guests, sizes: ["eight,1,8,8192,50"], extra: "pinned"), () => {
    expect run_command("moves fleet --size eight --max-moves 1 --cluster east --csv")
      == planned(["1,y,2,2048,east,h1,h3,0,1"])
  })
}

test "an option that is given twice is refused by name, even with the same value" with scenarios {
  with_fleet(demo, () => {
    for (command, option) in [
      ("moves fleet --size huge --max-moves 1 --max-moves 5", "--max-moves"),
      ("moves fleet --max-moves=1 --size huge --max-moves 1", "--max-moves"),
      ("moves fleet --size huge --want 1 --want 1", "--want"),
      ("moves fleet --size huge --size large", "--size"),
      ("moves fleet --size huge --cluster west --cluster west", "--cluster"),
      ("hosts fleet --cluster east --cluster west", "--cluster"),
      ("hosts --size huge fleet --size huge", "--size"),
      ("clusters fleet --size huge --size=large", "--size"),
      ("sizes fleet --csv --csv", "--csv"),
      ("--csv sizes fleet --csv", "--csv"),
      ("--csv --csv moves fleet --size huge", "--csv"),
    ] {
      outcome = run_command(command)
      expect (outcome.exit_code, outcome.stdout) == (2, "")
      expect outcome.stderr.contains("{option} was given twice")
    }
  })
}

test "a folder or a name that is spelled like an option doesn't repeat it" with scenarios {
  with_fleet(demo, () => {
    write_file("fleet/sizes.csv", "{demo.sizes}--csv,1,1,1,1\n")
    expected = run_command("hosts fleet --csv --size=--csv")
    expect expected.exit_code == 0
    io.rename("fleet", "--csv")
    expect run_command("hosts --csv --size=--csv -- --csv") == expected
  })
}

test "the help names the limit, and so does the message for a bad one" with scenarios {
  with_fleet(demo, () => {
    expect run_command("--help").stdout.contains("--max-moves")
    expect run_command("moves --help").stdout.contains("--max-moves N")
    expect run_command("moves fleet --size huge --max-moves 0").stderr.contains("--max-moves")
  })
}

test "a plan quotes names in CSV, and sends no control codes" with scenarios {
  hosts = ["a,east,8,32768,1000,0", "b,east,2,32768,1000,0"]
  guests = ["\"g,\u{1b}x\",a,0,2,1,1,"]
  with_fleet(files_of(hosts, guests, sizes: three_sizes, extra: "pinned"), () => {
    expect run_command("moves fleet --size big --csv") == planned([`1,"g,x",2,1,east,a,b,0,1`])
    expect run_command("moves fleet --size big").stdout.contains(" g,x ")
  })
}

// Checks a plan's CSV, its tables, its messages and its exit code, and returns its rows.
fn expect_plan_as_modeled(
  fleet: Model,
  want: Int?,
  cluster: Text?,
  max_moves: Int? = none,
) -> List<Text> {
  expected = fleet.plan(want, cluster, max_moves)
  var command = "moves fleet --size b"
  if want is some(count) { command.add(" --want {count}") }
  if cluster is some(name) { command.add(" --cluster {name}") }
  if max_moves is some(most) { command.add(" --max-moves {most}") }
  exit_code: u8 = if want is some(count) and expected.machines < count { 4 } else { 0 }
  var messages = ""
  if fleet.step_left_out(want, cluster, max_moves) is some(moves) {
    messages.add(limit_line(if moves == 1 { "1 move" } else { "{moves} moves" }))
  }

  if want is some(count) and exit_code == 4 {
    machines = if expected.machines == 1 { "1 machine" } else { "{expected.machines} machines" }
    messages.add("stranded: the plan reaches only {machines}, of the {count} wanted\n")
  }

  as_csv = run_command("{command} --csv")
  expect as_csv.exit_code == exit_code
  expect as_csv.stdout == planned(expected.rows.map(row => row[..])).stdout
  expect as_csv.stderr == messages

  as_tables = run_command(command)
  lines = as_tables.stdout.lines().map(line => line.words().list().join(","))
  expect as_tables.exit_code == exit_code and as_tables.stderr == messages
  expect lines[0].starts_with("The,plan,has,{expected.rows.size},move")
  expect lines[0].contains(".,{expected.pinned},guest")
  expect lines[4..lines.size - 5] == expected.rows
  expect lines.last_items(2) == expected.changes
  expected.rows
}

test "every plan agrees with a plain model" with scenarios {
  with_no_fleet(() => {
    var rng = random.new(1), rows = List<Text>()
    for _ in 0..400 {
      fleet = model.draw_crowded(edit rng)
      want: Int? = if rng.chance(0.3) { 1 + rng.below(8) } else { none }
      cluster: Text? = if rng.chance(0.2) { fleet.last_cluster() } else { none }
      write_model(fleet)
      rows += expect_plan_as_modeled(fleet, want, cluster)
    }

    // The plans really do have later steps, and guests in several parts.
    expect rows.count(row => row.starts_with("3,")) >= 20
    expect rows.count(row => row.has('+')) >= 20
  })
}

test "a plan agrees with the model at every limit, and is the start of the full one"
    with scenarios {
  with_no_fleet(() => {
    var rng = random.new(3), between_steps = 0, inside_steps = 0
    for _ in 0..200 {
      fleet = model.draw_crowded(edit rng)
      want: Int? = if rng.chance(0.3) { 1 + rng.below(8) } else { none }
      cluster: Text? = if rng.chance(0.2) { fleet.last_cluster() } else { none }
      write_model(fleet)
      full = expect_plan_as_modeled(fleet, want, cluster)
      for most in 1..=full.size + 1 {
        rows = expect_plan_as_modeled(fleet, want, cluster, most)
        expect rows.size <= most and rows == full[..rows.size]
        if most >= full.size {
          expect rows == full
        } else if rows.size == most {
          between_steps += 1
        } else {
          inside_steps += 1
        }
      }
    }

    // The limits really do fall both between steps and inside them.
    expect between_steps >= 30 and inside_steps >= 30
  })
}

fn number_in(cell: Str) -> Int { cell.to_int() else panic("the cell holds a number") }

// Writes the moves into guests.csv, and returns what `hosts` then says that each host sells.
fn sold_after(fleet: Model, moves: [Move]) -> Map<Text, Int> {
  write_model(fleet.after(moves))
  outcome = run_command("hosts fleet --size b --csv")
  expect outcome.exit_code == 0
  rows = outcome.stdout.lines()[1..].map(line => line.split(',').list())
  Map.of(rows, cells => ("{cells[2]}", number_in(cells[3])))
}

// This goes by what's printed, and not by how the moves were chosen. Returns how many there are.
fn expect_safe_plan(fleet: Model, options: Str = "") -> Int {
  var done = List<Move>(), sold = sold_after(fleet, [])
  output = run_command("moves fleet --size b --csv {options}").stdout
  rows = output.lines()[1..].map(line => line.split(',').list())
  for step in rows.chunks_by(cells => number_in(cells[0])) {
    first = done.size
    at_start = sold.values().sum()
    for cells in step {
      move = Move {
        guest: number_in(cells[1][1..]),
        to: cells[6],
        sockets: cells[7].split('+').map(cell => number_in(cell)),
      }

      expect fleet.may_make(move) and done.all(earlier => earlier.guest != move.guest)
      done.push(move)
      now = sold_after(fleet, done)
      expect now.values().sum() == number_in(cells[8])
      expect now.all((host, machines) => machines >= sold[host])
      expect not fleet.after(done).is_in_reserve(move.guest)
      sold = now
    }

    expect sold.values().sum() > at_start
    for at in first..done.size {
      expect sold_after(fleet, done[..at] + done[at + 1..]).values().sum() == at_start
    }
  }

  done.size
}

test "a plan can stop after any move, harms no host, and has no move to spare" with scenarios {
  with_no_fleet(() => {
    var rng = random.new(2), moves = 0
    for _ in 0..200 { moves += expect_safe_plan(model.draw_crowded(edit rng)) }
    expect moves >= 200
  })
}

test "a limited plan is as safe, and each of its steps still gains" with scenarios {
  with_no_fleet(() => {
    var rng = random.new(4), moves = 0
    for _ in 0..200 {
      most = 1 + rng.below(3)
      made = expect_safe_plan(model.draw_crowded(edit rng), "--max-moves {most}")
      expect made <= most
      moves += made
    }

    expect moves >= 100
  })
}
