// Runs the real main on a simulated machine whose folder `fleet` holds the files. Each subject's
// tests are in its own file, and import these helpers. Those of the command line are below.
import server/scenarios { CommandResult, run_command, write_file }
import ./helpers { file_of, files_of }
import ./model { Model }
import ./records { Files }

const demo_folder = embed "../demo/"
pub const demo = files_in(demo_folder, "")
pub const crowded = files_in(demo_folder, "crowded/")

fn files_in(folder: [(Str, [u8])], prefix: Str) -> Files {
  texts = ["hosts", "guests", "maintenance", "sizes"].map(name => {
    file = folder.first_where(file => file.0 == "{prefix}{name}.csv") else panic("it's in demo/")
    file.1.utf8_lossy()
  })

  Files { hosts: texts[0], guests: texts[1], maintenance: texts[2], sizes: texts[3] }
}

pub const three_sizes: [Str] = ["small,1,2,8192,20", "big,1,8,32768,100", "wide,2,16,65536,100"]

// The full plan for "big" has steps of 2 moves, 1 move and 1 move.
pub fn busy_fleet(pin_heading: Str = "pinned") -> Files {
  files_of(
    hosts: [
      "e1,east,16,65536,500,0", "e2,east,16,65536,500,0", "e3,east,16,65536,500,0",
      "e4,east,16,65536,500,0", "w1,west,16,65536,500,0", "w2,west,16,65536,500,0",
    ],
    guests: [
      "a,e1,0,4,4096,10,", "b,e1,0,2,2048,10,", "c,e2,0,8,8192,10,", "d,e3,0,9,9216,10,yes",
      "e,e4,0,8,8192,10,", "f,w1,0,7,7168,10,", "g,w2,0,9,9216,10,",
    ],
    sizes: ["small,1,4,4096,10", "big,1,16,16384,100"],
    extra: pin_heading,
  )
}

pub fn with_fleet(fleet: Files, scene: fn()) {
  scenarios.run(
    main,
    autostart: false,
    files: [
      ("fleet/hosts.csv", fleet.hosts),
      ("fleet/guests.csv", fleet.guests),
      ("fleet/maintenance.csv", fleet.maintenance),
      ("fleet/sizes.csv", fleet.sizes),
    ],
    scene,
  )
}

// For a test that writes its own files.
pub fn with_no_fleet(scene: fn()) { scenarios.run(main, autostart: false, scene) }

pub fn write_model(fleet: Model) {
  for (name, text) in fleet.files() { write_file("fleet/{name}", text) }
}

pub fn printed(text: Str) -> CommandResult { CommandResult { stdout: "{text}\n" } }

// What `moves --csv` gives for a plan with these rows.
pub fn planned(rows: [Str]) -> CommandResult {
  header = "step,guest,cores,memory_mib,cluster,from,to,socket,machines"
  CommandResult { stdout: file_of(header, rows) }
}

pub fn refused(exit_code: u8, message: Str) -> CommandResult {
  CommandResult { exit_code, stderr: "stranded: {message}\n" }
}

// Checks that every command refuses the fleet, whatever its options.
pub fn expect_always_refused(message: Str) {
  for command in [
    "sizes fleet",
    "clusters fleet",
    "clusters fleet --size large",
    "clusters fleet --size unknown",
    "hosts fleet",
    "hosts fleet --size large --cluster north",
    "moves fleet --size large",
  ] {
    expect run_command(command) == refused(1, message)
    expect run_command("{command} --csv") == refused(1, message)
  }
}

// ## The command line, and which problem is reported

test "bad or missing input prints no report" with scenarios {
  with_fleet(demo, () => {
    expect run_command("sizes x") == refused(2, `"x/hosts.csv": no such file or folder`)
    expect run_command("sizes").exit_code == 2
    write_file("fleet/maintenance.csv", "host,reason\ne9,\n")
    expect run_command("sizes fleet")
      == refused(1, `maintenance.csv:2: host "e9" isn't in hosts.csv`)
    write_file("fleet/guests.csv", "")
    expect run_command("sizes fleet") == refused(1, `guests.csv: the header has no column "guest"`)
  })
}

test "a bad guest is reported before a bad mark, and before there being no size" with scenarios {
  fleet = files_of(
    hosts: ["a,east,8+4,64+32,100,0"],
    guests: ["g,a,1,3,1,1", "h,a,0+1,1+2,1+1,1"],
    marks: ["nowhere,fan"],
    sizes: [],
  )

  with_fleet(fleet, () => {
    expect run_command("sizes fleet") == refused(
      1,
      `guests.csv:3: guest "h" uses 2 cores, but socket 1 of host "a" has only 1 left`,
    )
  })
}

test "a missing file is reported before a bad row" with scenarios {
  fleet = files_of(hosts: ["a,east,8,8,8,101"], sizes: ["s,1,1,1,1"])

  with_fleet(fleet, () => {
    io.remove("fleet/maintenance.csv")
    expect run_command("hosts fleet")
      == refused(2, `"fleet/maintenance.csv": no such file or folder`)
  })
}

test "an unknown size is reported before an unknown cluster" with scenarios {
  with_fleet(files_of(sizes: ["large,1,16,65536,100", "tiny,1,1,1024,0"]), () => {
    for command in ["moves", "hosts"] {
      expect run_command("{command} fleet --cluster south --size huge")
        == refused(2, `there's no size "huge" (the choices are: large, tiny)`)
    }
  })
}

test "a plan needs a size, and a count and a cluster that make sense" with scenarios {
  with_fleet(demo, () => {
    bad_counts = ["0", "-1", "4294967296", "1.5", "many"].flat_map(n => {
      ["--size huge --want {n}", "--size huge --max-moves {n}"]
    })

    for options in bad_counts + ["", "--want 1", "--size Huge", "--size huge --cluster south"] {
      outcome = run_command("moves fleet {options}")
      expect (outcome.exit_code, outcome.stdout) == (2, "")
    }
  })
}

test "an option that is given twice is refused by name, even with the same value" with scenarios {
  with_fleet(demo, () => {
    for (command, option) in [
      ("moves fleet --size huge --max-moves 1 --max-moves 5", "--max-moves"),
      ("moves fleet --max-moves=1 --size huge --max-moves 1", "--max-moves"),
      ("moves fleet --size huge --want 1 --want 1", "--want"),
      ("moves fleet --size huge --size large", "--size"),
      ("moves fleet --size huge --cluster west --cluster west", "--cluster"),
      ("hosts fleet --cluster east --cluster west", "--cluster"),
      ("hosts --size huge fleet --size huge", "--size"),
      ("clusters fleet --size huge --size=large", "--size"),
      ("sizes fleet --csv --csv", "--csv"),
      ("--csv sizes fleet --csv", "--csv"),
      ("--csv --csv moves fleet --size huge", "--csv"),
    ] {
      outcome = run_command(command)
      expect (outcome.exit_code, outcome.stdout) == (2, "")
      expect outcome.stderr.contains("{option} was given twice")
    }
  })
}

test "a folder or a name that is spelled like an option doesn't repeat it" with scenarios {
  with_fleet(demo, () => {
    write_file("fleet/sizes.csv", "{demo.sizes}--csv,1,1,1,1\n")
    expected = run_command("hosts fleet --csv --size=--csv")
    expect expected.exit_code == 0
    io.rename("fleet", "--csv")
    expect run_command("hosts --csv --size=--csv -- --csv") == expected
  })
}

test "the help names the limit, and so does the message for a bad one" with scenarios {
  with_fleet(demo, () => {
    expect run_command("--help").stdout.contains("--max-moves")
    expect run_command("moves --help").stdout.contains("--max-moves N")
    expect run_command("moves fleet --size huge --max-moves 0").stderr.contains("--max-moves")
  })
}
