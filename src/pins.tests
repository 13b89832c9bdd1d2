import server/scenarios { run_command }
import ./helpers { file_of, files_of, problem_in, unseen_controls }
import ./inventory { parse_fleet }
import ./main { busy_fleet, printed, refused, three_sizes, with_fleet }
import ./records { Files }

// Has a guest for each cell of the column `pinned`, which comes first.
pub fn with_pins(cells: [Str]) -> Files {
  rows = List.filled_by(cells.size, at => "{cells[at]},g{at},a,0,1,1,1")
  header = "pinned,guest,host,socket,cores,memory_mib,disk_gib"
  Files { ..files_of(), guests: file_of(header, rows.map(row => row[..])) }
}

fn pins_in(input: Files) -> List<Bool> {
  parse_fleet(input, :with_guests).guests.map(guest => guest.is_pinned)
}

expect pins_in(with_pins(["yes", "no", "", " yes ", " "])) == [true, false, false, true, false]
expect pins_in(files_of(guests: ["g,a,0,1,1,1"])) == [false]

test "any other pin is refused for a plan, and ignored for a report" {
  input = with_pins(["no", each("true", "Yes", "y", "1", "yes\u{a0}")])
  expect problem_in(input, :with_guests) == "guests.csv:3: pinned: must be yes, no or empty"
  expect parse_fleet(input) == parse_fleet(with_pins(["", ""]))
  expect parse_fleet(input).guests.is_empty()
}

test "a bad pin is reported in row order" {
  input = with_pins(["true", "no", "\""])
  expect problem_in(input, :with_guests) == "guests.csv:2: pinned: must be yes, no or empty"
}

test "an unclear pin stops a plan, in any cluster, but not a report" with scenarios {
  hosts = ["a,east,8,32768,1000,0", "b,west,8,32768,1000,0"]
  guests = ["g,a,0,2,8192,20,no", "gpu,b,0,2,8192,20,true"]
  with_fleet(files_of(hosts, guests, sizes: three_sizes, extra: "pinned"), () => {
    for options in ["--csv", "--cluster east"] {
      expect run_command("moves fleet --size big {options}")
        == refused(1, "guests.csv:3: pinned: must be yes, no or empty")
    }

    for command in ["sizes", "clusters", "hosts"] {
      expect run_command("{command} fleet").exit_code == 0
    }
  })
}

// ## The heading

// Has the headings after the usual six, and a guest with `yes` under each.
fn with_headings(headings: [Str]) -> Files {
  files_of(guests: ["g,a,0,1,1,1{",yes".repeat(headings.size)}"], extra: headings.join(","))
}

fn bad_heading(column: Int, line: Int = 1) -> Text {
  rule = `the heading must be "pinned", in lower case and with no hidden characters`
  "guests.csv:{line}: column {column}: {rule}"
}

test "a heading that is nearly `pinned` is refused for a plan, and ignored for a report" {
  heading = each(
    "Pinned",
    " PINNED ",
    "\"pinneD\"",
    "pinned\u{a0}",
    "\u{feff}pinned",
    "pin\u{ad}ned",
    "pinned\u{b}",
    "\u{3000}Pinned\u{200b} ",
  )

  expect problem_in(with_headings([heading]), :with_guests) == bad_heading(7)
  expect problem_in(with_headings([heading, "pinned"]), :with_guests) == bad_heading(7)
  expect problem_in(with_headings(["pinned", heading]), :with_guests) == bad_heading(8)
  expect parse_fleet(with_headings([heading])) == parse_fleet(with_headings(["owner"]))
}

test "a heading `Pinned` stops a plan, but not a report" with scenarios {
  with_fleet(busy_fleet("Pinned"), () => {
    for options in ["", "--csv", "--cluster west"] {
      expect run_command("moves fleet --size big {options}") == refused(1, bad_heading(7))
    }

    expect run_command("sizes fleet --csv") == printed("""
      size,machines,total,used,reserved,sellable,stranded,fragmentation,memory,disk,policy
      small,10,96,47,0,40,9,9,0,0,0
      big,0,96,47,0,0,49,49,0,0,0
      """)
    for command in ["clusters", "hosts"] { expect run_command("{command} fleet").exit_code == 0 }
  })
}

test "no invisible control character, anywhere in `pinned`, makes it an extra column" {
  for control in unseen_controls {
    for at in 0..=6 {
      heading = "{"pinned"[..at]}{control}{"pinned"[at..]}"
      expect problem_in(with_headings([heading]), :with_guests) == bad_heading(7)
    }
  }
}

test "a control character after `pinned` doesn't let a pinned guest move" with scenarios {
  with_fleet(busy_fleet("pinned\u{7f}"), () => {
    expect run_command("moves fleet --size big --csv") == refused(1, bad_heading(7))
  })
}

test "such a heading is refused with no rows, and before a bad row" {
  header = "Pinned,guest,host,socket,cores,memory_mib,disk_gib"
  guests = file_of(header, each([], ["yes,g,nowhere,0,1,1,1"]))
  expect problem_in(Files { ..files_of(), guests }, :with_guests) == bad_heading(1)
  expect problem_in(Files { ..files_of(), guests: "\n{guests}" }, :with_guests) == bad_heading(1, 2)
}

test "spaces, quotes and a byte-order mark still leave a heading `pinned`" {
  expect pins_in(with_headings([each(" pinned\t", "\"pinned\"")])) == [true]
  input = with_pins(["yes"])
  expect pins_in(Files { ..input, guests: "\u{feff}{input.guests}" }) == [true]
}

test "any other heading is an extra column" {
  heading = each("pin", "unpinned", "pinned?", "pin ned", "pínned", "PİNNED", "", "\u{200b}")
  expect pins_in(with_headings([heading])) == [false]
}

test "a repeated `pinned`, or a heading like it, is refused only for a plan" {
  for (headings, problem) in [
    ("pinned, pinned", "guests.csv:1: two columns have the same name"),
    ("note,note,Pinned,Pinned", bad_heading(9)),
  ] {
    input = with_headings(headings.split(',').list())
    expect problem_in(input, :with_guests) == problem
    expect problem_in(input) == "accepted"
  }

  expect problem_in(
    Files { ..files_of(), maintenance: "host,reason,pinned,pinned,cores,cores\n" },
    :with_guests,
  ) == "accepted"
}

test "two columns `pinned` stop a plan, but not a report" with scenarios {
  fleet = Files {
    ..files_of(
      guests: ["a,e1,0,4,4096,10,no,yes"],
      sizes: ["small,1,4,4096,10", "big,1,16,16384,100"],
      extra: "pinned,pinned",
    ),
    hosts: """
      note,host,cluster,cores,note,memory_mib,disk_gib,reserve_percent
      x,e1,east,16,y,65536,500,0
      x,e2,east,16,y,65536,500,0

      """,
    maintenance: "host, reason, , \ne2,firmware,a,b\n",
  }

  with_fleet(fleet, () => {
    expect run_command("sizes fleet --csv") == printed("""
      size,machines,total,used,reserved,sellable,stranded,fragmentation,memory,disk,policy
      small,3,32,4,0,12,16,0,0,0,16
      big,0,32,4,0,0,28,12,0,0,16
      """)
    for command in ["clusters", "hosts"] { expect run_command("{command} fleet").exit_code == 0 }
    expect run_command("moves fleet --size big --csv")
      == refused(1, "guests.csv:1: two columns have the same name")
  })
}
