import random { Rng }
import server/scenarios { run_command, write_file }
import ./helpers { control_spaces, files_of, problem_in, unseen_controls }
import ./main { demo, expect_always_refused, printed, refused, with_fleet, with_no_fleet }
import ./records { Files }

expect Name.read(each("", " ", "\u{a0}", "\u{ad}", "\u{200e} \u{feff}")) is none
expect Name.read("\u{feff} rack\u{a0}e\u{301}\u{200b}\t") == Name.of("rack é")

expect Name.of(each("east ", "east\u{a0}", "e\u{301}")) is none

test "an invisible character changes no name" (before: Text, after: Text) {
  expect Name.read("{before}\u{200b}{after}") == Name.read(before + after)
}

test "a control character is a space or nothing, wherever it is" (before: Text, after: Text) {
  for space in control_spaces {
    expect Name.read("{before}{space}{after}") == Name.read("{before} {after}")
  }

  for control in unseen_controls {
    expect Name.read("{before}{control}{after}") == Name.read(before + after)
  }
}

expect unseen_controls.size + control_spaces.size == 65
expect plain_spelling("\u{0} e\u{7f}\u{301}\t~\u{a1} \u{9f}") == "é ~\u{a1}"

test "a name with a letter in it is never refused" (before: Text, after: Text) {
  expect Name.read("{before}x{after}") is not none
}

// ## A host is never doubled

test "a no-break space doesn't let a marked host be listed again, and sold" with scenarios {
  with_fleet(demo, () => {
    write_file("fleet/hosts.csv", "{demo.hosts}e3\u{a0},east,32+32,131072+131072,2000,10\n")
    expect run_command("sizes fleet") == refused(1, `hosts.csv:9: host "e3" is listed twice`)
  })
}

test "a control character doesn't let a marked host be listed again, and sold" with scenarios {
  with_fleet(demo, () => {
    for name in ["e3\u{7f}", "e\u{1f}3\u{7f}"] {
      write_file("fleet/hosts.csv", "{demo.hosts}{name},east,32+32,131072+131072,2000,10\n")
      expect_always_refused(`hosts.csv:9: host "e3" is listed twice`)
    }
  })
}

test "a slip in case doesn't let a marked host be listed again, and sold" with scenarios {
  with_fleet(demo, () => {
    write_file("fleet/hosts.csv", "{demo.hosts}E3,east,32+32,131072+131072,2000,10\n")
    expect_always_refused(`hosts.csv:9: host "E3" differs only in case from "e3"`)
  })
}

// ## A cluster is never split

test "a no-break space doesn't split a cluster" with scenarios {
  with_fleet(demo, () => {
    expected = run_command("clusters fleet")
    write_file("fleet/hosts.csv", demo.hosts.replace("w2,west", "w2,west\u{a0}"))
    expect run_command("clusters fleet") == expected
  })
}

test "a tab or another control character doesn't split a cluster" with scenarios {
  hosts = [
    "e1,us east,16,65536,500,0",
    "e2,us\teast,16,65536,500,0",
    "e3\u{7f},us east\u{80},16,65536,500,0",
    "w1,west,16,65536,500,0",
  ]
  guests = ["a,e\u{1}2,0,4,4096,10,"]
  with_fleet(files_of(hosts, guests, ["e3,firmware"], ["small,1,4,4096,10"], "pinned"), () => {
    expect run_command("clusters fleet --size small --csv") == printed("""
      size,rank,cluster,machines,total,used,reserved,sellable,stranded,fragmentation,memory,disk,policy
      small,1,us east,7,48,4,0,28,16,0,0,0,16
      small,2,west,4,16,0,0,16,0,0,0,0,0
      """)
  })
}

test "a slip in case doesn't split a cluster" with scenarios {
  with_fleet(demo, () => {
    write_file("fleet/hosts.csv", demo.hosts.replace("e2,east", "e2,East"))
    expect_always_refused(`hosts.csv:3: cluster "East" differs only in case from "east"`)
    write_file(
      "fleet/hosts.csv",
      demo.hosts.replace("e1,east", "e1,évry").replace("e3,east", "e3,E\u{301}vry"),
    )
    expect_always_refused(`hosts.csv:4: cluster "Évry" differs only in case from "évry"`)
  })
}

// ## What can't be seen

const spaces: List<Text> = [
  " ",
  "\u{a0}",
  "\u{2003}",
  "\u{202f}",
  "\u{3000}",
  "\t",
  "\u{b}",
  "\u{c}",
  "\u{85}",
]

const invisibles: List<Text> = [
  "\u{1}",
  "\u{1f}",
  "\u{7f}",
  "\u{9f}",
  "\u{ad}",
  "\u{200b}",
  "\u{200e}",
  "\u{2060}",
  "\u{fe0f}",
  "\u{feff}",
]

fn sometimes(edit rng: Rng, choices: [Text]) -> Text {
  if rng.chance(0.2) { choices[rng.below(choices.size)] } else { "" }
}

// Returns a spelling that a reader couldn't tell from `name`.
fn disguised(edit rng: Rng, name: Str) -> Text {
  var spelling = ""
  for letter in name.replace("é", if rng.chance(0.5) { "e\u{301}" } else { "é" }).chars {
    spelling.add(sometimes(edit rng, invisibles))
    spelling.add(if letter == ' ' { spaces[rng.below(spaces.size)] } else { "{letter}" })
  }

  for _ in 0..3 {
    spelling.insert(0, sometimes(edit rng, spaces + invisibles))
    spelling.add(sometimes(edit rng, spaces + invisibles))
  }

  spelling
}

fn with_disguised_names(edit rng: Rng, file: Str) -> Text {
  lines = file.lines()
  header = lines[0].split(',').list()
  var text = "{lines[0]}\n"
  for line in lines[1..] {
    var cells = line.split(',').map(cell => "{cell}")
    for at, column in header {
      if column is "host" | "cluster" | "guest" | "size" {
        cells[at] = disguised(edit rng, cells[at])
      }
    }

    text.add("{cells.join(",")}\n")
  }

  text
}

test "what can't be seen in a name never changes the outcome" with scenarios {
  with_no_fleet(() => {
    var rng = random.new(1)
    for repeated in ["nothing", "hosts", "guests", "sizes"] {
      files = [
        ("hosts", demo.hosts),
        ("guests", demo.guests),
        ("maintenance", demo.maintenance),
        ("sizes", demo.sizes),
      ].map(((file, text)) => {
        extra = if file == repeated { "{text.lines()[1]}\n" } else { "" }
        (file, (text + extra).replace("east", "café 1").replace("e3", "é 3"))
      })

      for (file, text) in files { write_file("fleet/{file}.csv", text) }
      ranking = run_command("clusters fleet --csv")
      picked = run_command("hosts fleet --size large --cluster 'café 1'")
      exit_code: u8 = if repeated == "nothing" { 0 } else { 1 }
      expect ranking.exit_code == exit_code and picked.exit_code == exit_code

      for _ in 0..25 {
        for (file, text) in files {
          write_file("fleet/{file}.csv", with_disguised_names(edit rng, text))
        }

        size = disguised(edit rng, "large")
        cluster = disguised(edit rng, "café 1")
        expect run_command("clusters fleet --csv") == ranking
        expect run_command("hosts fleet --size '{size}' --cluster '{cluster}'") == picked
      }
    }
  })
}

test "names that look different stay apart" with scenarios {
  with_fleet(demo, () => {
    names = ["a b", "a  b", "ab", "áb", "a2", "a²", "東京"]
    rows = names.map(name => "{name},{name},1,1,1,0\n").join("")
    write_file("fleet/hosts.csv", demo.hosts + rows)
    lines = run_command("hosts fleet --size huge --csv").stdout.lines().map(line => "{line}")
    expect lines.last_items(names.size)
      == names.map(name => "huge,{name},{name},0,1,0,0,0,1,1,0,0,0,")
  })
}

// ## Case

test "a guest, a mark and --cluster need the exact case" with scenarios {
  with_fleet(demo, () => {
    expect run_command("hosts fleet --cluster East")
      == refused(2, `there's no cluster "East" (the choices are: east, west, north)`)
    write_file("fleet/maintenance.csv", "host,reason\nE3,fan\n")
    expect_always_refused(`maintenance.csv:2: host "E3" isn't in hosts.csv`)
    write_file("fleet/guests.csv", "{demo.guests}extra,E3,0,1,1,1\n")
    expect_always_refused(`guests.csv:10: host "E3" isn't in hosts.csv`)
  })
}

test "guests and sizes may differ only in case, and so may a host and a cluster" with scenarios {
  fleet = Files {
    hosts: "{demo.hosts.lines()[0]}\r\nh1,West,16,65536,500,0\r\nwest,east,16,65536,500,0\r\n",
    guests: "{demo.guests.lines()[0]}\r\ndb,h1,0,2,8192,20\r\nDB,h1,0,2,8192,20\r\n\r\n",
    maintenance: "host,reason\r\nwest,\"swap, 2.5\"\" disk\"\r\n",
    sizes: "{demo.sizes.lines()[0]}\ns,1,4,16384,50\nS,1,8,16384,50\n",
  }

  with_fleet(fleet, () => {
    expect run_command("hosts fleet --csv") == printed("""
      size,cluster,host,machines,total,used,reserved,sellable,stranded,fragmentation,memory,disk,policy,note
      s,West,h1,3,16,4,0,12,0,0,0,0,0,
      s,east,west,0,16,0,0,0,16,0,0,0,16,"maintenance: swap, 2.5"" disk"
      S,West,h1,1,16,4,0,8,4,4,0,0,0,
      S,east,west,0,16,0,0,0,16,0,0,0,16,"maintenance: swap, 2.5"" disk"
      """)
  })
}

// Spellings in the same group differ only in case, by Unicode's simple case folding.
table Spelling        | written: Str | group: Int {
  east                | "east"       | 0
  east_title          | "East"       | 0
  east_upper          | "EAST"       | 0
  east_cyrillic       | "\u{435}ast" | 1
  east_accented       | "éast"       | 2
  east_accented_upper | "ÉAST"       | 2
  sigma               | "σ"          | 3
  sigma_final         | "ς"          | 3
  sigma_upper         | "Σ"          | 3
  sharp_s             | "ß"          | 4
  sharp_s_upper       | "ẞ"          | 4
  double_s            | "ss"         | 5
  i                   | "i"          | 6
  i_upper             | "I"          | 6
  i_dotless           | "ı"          | 7
  i_dotted_upper      | "İ"          | 8
}

// What is wrong with a column of hosts.csv that holds these spellings.
fn expected_problem(column: Str, spellings: [Spelling]) -> Text {
  for at, later in spellings {
    earlier = spellings[..at].first_where(other => other.group == later.group) else continue
    opening = "hosts.csv:{at + 2}: {column} \"{later.written}\""
    if earlier != later {
      return "{opening} differs only in case from \"{earlier.written}\""
    }

    if column == "host" { return "{opening} is listed twice" }
  }

  "accepted"
}

test "hosts and clusters are refused just where they differ only in case" {
  for a in Spelling.all {
    for b in Spelling.all {
      for c in Spelling.all {
        (x, y, z) = (a.written, b.written, c.written)
        expect problem_in(files_of(["{x},c,1,1,1,0", "{y},d,1,1,1,0", "{z},c,1,1,1,0"]))
          == expected_problem("host", [a, b, c])
        expect problem_in(files_of(["a,{x},1,1,1,0", "b,{y},1,1,1,0", "c,{z},1,1,1,0"]))
          == expected_problem("cluster", [a, b, c])
      }
    }
  }
}
