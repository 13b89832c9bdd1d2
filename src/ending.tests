import server/scenarios { CommandResult, run_command }
import ./helpers { files_of }
import ./main { busy_fleet, planned, printed, refused, three_sizes, with_fleet }
import ./search { moves_for }

pub fn limit_line(moves: Str) -> Text {
  "stranded: --max-moves ended the plan: the next step needs {moves}\n"
}

test "a plan stops at what's wanted, or says how far it got" with scenarios {
  hosts = [
    "e1,east,8,32768,1000,0", "e2,east,8,32768,1000,0", "e3,east,8,32768,1000,0",
    "e4,east,8,32768,1000,0", "w1,west,8,32768,1000,0", "w2,west,8,32768,1000,0",
    "w3,west,8,32768,1000,0",
  ]
  guests = [
    "a,e1,0,1,4096,20,yes", "b,e1,0,1,4096,20,", "c,e2,0,3,12288,20,", "d,e3,0,5,20480,20,",
    "u,w1,0,2,8192,20,", "v,w2,0,2,8192,20,",
  ]

  with_fleet(files_of(hosts, guests, sizes: three_sizes, extra: "pinned"), () => {
    expect run_command("moves fleet --size big --want 4 --csv")
      == planned(["1,u,2,8192,west,w1,w2,0,3", "2,c,3,12288,east,e2,e3,0,4"])
    expect run_command("moves fleet --size big --want 2 --csv") == planned([])
    expect run_command("moves fleet --size big --cluster east --want 3 --csv") == CommandResult {
      ..refused(4, "the plan reaches only 2 machines, of the 3 wanted"),
      stdout: planned(["1,c,3,12288,east,e2,e3,0,2"]).stdout,
    }

    west = run_command("moves fleet --size big --cluster west --want 4294967295")
    expect west.exit_code == 4
    expect west.stdout.starts_with("The plan has 1 move. 0 guests are pinned.\n")
    expect west.stdout.contains("small      10     10\n")
  })
}

test "a plan ends at its limit or at what's wanted, whichever comes first" with scenarios {
  with_fleet(busy_fleet(), () => {
    command = "moves fleet --size big --csv"
    three = planned([
      "1,a,4,4096,east,e1,e3,0,0", "1,b,2,2048,east,e1,e3,0,1", "2,f,7,7168,west,w1,w2,0,2",
    ])

    expect run_command(command).stdout == "{three.stdout}3,c,8,8192,east,e2,e4,0,3\n"
    expect run_command("{command} --max-moves 4294967295") == run_command(command)
    expect run_command("{command} --max-moves 3")
      == CommandResult { ..three, stderr: limit_line("1 move") }
    expect run_command("{command} --max-moves 4294967295 --want 2") == three
    expect run_command("{command} --max-moves 3 --want 2") == three
    expect run_command("{command} --max-moves 3 --want 3") == CommandResult {
      exit_code: 4,
      stdout: three.stdout,
      stderr: limit_line("1 move")
        + "stranded: the plan reaches only 2 machines, of the 3 wanted\n",
    }
  })
}

test "a plan says that its limit ended it, even if it used every move" with scenarios {
  with_fleet(busy_fleet(), () => {
    expect run_command("moves fleet --size big --max-moves 2 --want 2 --csv") == CommandResult {
      exit_code: 4,
      stdout: planned(["1,a,4,4096,east,e1,e3,0,0", "1,b,2,2048,east,e1,e3,0,1"]).stdout,
      stderr: limit_line("1 move") + "stranded: the plan reaches only 1 machine, of the 2 wanted\n",
    }
  })
}

test "a limited plan's counts describe the moves that are printed" with scenarios {
  with_fleet(busy_fleet(), () => {
    outcome = run_command("moves fleet --size big --max-moves 2")
    expect (outcome.exit_code, outcome.stderr) == (0, limit_line("1 move"))
    expect outcome.stdout
      == printed("""
        The plan has 2 moves. 1 guest is pinned.

        big: 16 cores and 16384 MiB on 1 socket, with 100 GiB of disk
        step  guest  cores  memory_mib  cluster  from  to  socket  machines
        1     a          4        4096  east     e1    e3  0              0
        1     b          2        2048  east     e1    e3  0              1

        Machines for sale. Sizes are alternatives for the same cores, so don't add them.
        size   before  after
        small      10     11
        big         0      1
        """).stdout
  })
}

test "a limit never leaves a move that gains nothing" with scenarios {
  with_fleet(busy_fleet(), () => {
    expect run_command("moves fleet --size big --max-moves 1 --csv")
      == CommandResult { ..planned([]), stderr: limit_line("2 moves") }
    short = run_command("moves fleet --size big --max-moves 1 --want 1")
    expect short.exit_code == 4
    expect short.stderr
      == limit_line("2 moves") + "stranded: the plan reaches only 0 machines, of the 1 wanted\n"
    expect short.stdout.starts_with("The plan has 0 moves.")
    expect short.stdout.ends_with("small      10     10\nbig         0      0\n")
  })
}

test "a limit ends the plan before a step that doesn't fit, though a later one would" {
  hosts = ["a,east,8,8,8,0", "b,east,8,8,8,0", "c,east,4,7,7,0"]
  guests = ["x,a,0,1,1,0,", "y,a,0,1,1,0,", "z,b,0,2,1,0,"]
  expect moves_for(hosts, guests, max_moves: 1).is_empty()
  expect moves_for(hosts, guests, max_moves: 2) == ["1 x c 0", "1 y c 1"]
  expect moves_for(hosts, guests, max_moves: each(3, 4)) == ["1 x c 0", "1 y c 1", "2 z c 2"]
}

test "moves that are tried and undone use up none of the limit" with scenarios {
  hosts = [
    "h0,east,8+8,32768+32768,500,0", "h1,east,8+8,32768+32768,500,0", "h2,east,7,32768,500,0",
    "h3,east,8,32768,500,0", "w1,west,16,65536,500,0",
  ]

  guests = [
    "p,h0,0,1,1024,10,yes", "q,h0,1,1,1024,10,yes", "r,h0,1,2,2048,10,", "s,h1,0,1,1024,10,yes",
    "x,h1,0,3,3072,10,", "y,h1,1,2,2048,10,", "z,h3,0,2,2048,10,",
  ]

  with_fleet(files_of(hosts, guests, sizes: ["eight,1,8,8192,50"], extra: "pinned"), () => {
    expect run_command("moves fleet --size eight --max-moves 1 --cluster east --csv")
      == planned(["1,y,2,2048,east,h1,h3,0,1"])
  })
}

test "the message about --want has no commas in its numbers" with scenarios {
  fleet = files_of(hosts: ["a,east,1200000,1200000,0,0"], sizes: ["vast,1,1000,1000,0"])

  with_fleet(fleet, () => {
    outcome = run_command("moves fleet --size vast --want 2000")
    expect (outcome.exit_code, outcome.stderr)
      == (4, "stranded: the plan reaches only 1200 machines, of the 2000 wanted\n")
    expect outcome.stdout
      == printed("""
        The plan has 0 moves. 0 guests are pinned.

        vast: 1,000 cores and 1000 MiB on 1 socket, with 0 GiB of disk
        step  guest  cores  memory_mib  cluster  from  to  socket  machines

        Machines for sale. Sizes are alternatives for the same cores, so don't add them.
        size  before  after
        vast    1200   1200
        """).stdout
  })
}

test "nor has the message about --max-moves" with scenarios {
  guests = List.filled_by(1000, number => "g{number},a,0,1,1,0")
  fleet = files_of(
    hosts: ["a,east,1000,1000,0,0", "b,east,999+999,999+999,0,0"],
    guests: guests.map(row => row[..]),
    sizes: ["vast,1,1000,1000,0"],
  )

  with_fleet(fleet, () => {
    expect run_command("moves fleet --size vast --max-moves 999 --csv")
      == CommandResult { ..planned([]), stderr: limit_line("1000 moves") }
  })
}
