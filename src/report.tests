import random
import server/scenarios { run_command, write_file }
import ./helpers { files_of }
import ./main {
  crowded, demo, planned, printed, refused, three_sizes, with_fleet, with_no_fleet, write_model,
}
import ./model { Model }

const opening = """
  Free cores: 364 of 512, on 7 hosts.
  Sizes are alternatives for the same cores, so don't add them. Counts after "machines" are cores.

  """

test "sizes are listed side by side, with no total" with scenarios {
  with_fleet(demo, () => {
    expect run_command("sizes fleet") == printed("""
      {opening}
      size   machines  total  used  reserved  sellable  stranded  fragmentation  memory  disk  policy
      small        67    512   148       105       134       125              0      19    39      67
      large         6    512   148       105        96       163             43      16    48      56
      huge          1    512   148       105        64       195            139       0     0      56
      """)
  })
}

test "each reason is counted, and a size that needs no disk escapes that one" with scenarios {
  fleet = files_of(
    hosts: [
      "a,east,12+12,99999+99999,1000,0", "b,east,32,98304,1000,0", "c,west,32,131072,199,0",
      "d,west,32,131072,1000,10", "e,west,20,131072,1000,50",
    ],
    guests: ["g,e,0,17,1024,10"],
    sizes: ["large,1,16,65536,100", "tiny,1,1,1024,0"],
  )

  with_fleet(fleet, () => {
    expect run_command("sizes fleet") == printed("""
      Free cores: 123 of 140, on 5 hosts.
      Guests already use part of the reserve on 1 host.
      Sizes are alternatives for the same cores, so don't add them. Counts after "machines" are cores.

      size   machines  total  used  reserved  sellable  stranded  fragmentation  memory  disk  policy
      large         3    140    17         7        48        68             24      16    16      12
      tiny        116    140    17         7       116         0              0       0     0       0
      """)
  })
}

test "a reserve that guests reach into is pointed out" with scenarios {
  with_fleet(demo, () => {
    write_file("fleet/guests.csv", "{demo.guests}extra,n2,0,1,1,1\n")
    expect run_command("sizes fleet").stdout.lines()[1]
      == "Guests already use part of the reserve on 1 host."
  })
}

test "clusters are ranked for one size" with scenarios {
  with_fleet(demo, () => {
    expect run_command("clusters fleet --size large") == printed("""
      {opening}
      large: 16 cores and 65536 MiB on 1 socket, with 200 GiB of disk
      rank  cluster  machines  total  used  reserved  sellable  stranded  fragmentation  memory  disk  policy
      1     west            6    192    64        20        96        12             12       0     0       0
      2     east            0    192    80        14         0        98             26      16     0      56
      3     north           0    128     4        71         0        53              5       0    48       0
      """)
    expect run_command("clusters fleet --size Large")
      == refused(2, `there's no size "Large" (the choices are: small, large, huge)`)
  })
}

test "each size gets a ranking of its own" with scenarios {
  with_fleet(demo, () => {
    parts = ["small", "large", "huge"].map(size => {
      run_command("clusters fleet --size {size}").stdout.replace(opening, "")
    })

    expect run_command("clusters fleet").stdout == opening + parts.join("")
  })
}

test "clusters that tie are ranked in byte order, and scraps rank last for a big size"
    with scenarios {
  fleet = files_of(
    hosts: ["s1,scraps,15+15+15,99+99+99,10,0", "t1,alpha,16,99,10,0", "t2,Zeta,16,99,10,0"],
    sizes: ["one,1,1,1,0", "big,1,16,16,1"],
  )

  with_fleet(fleet, () => {
    expect run_command("clusters fleet") == printed("""
      Free cores: 77 of 77, on 3 hosts.
      Sizes are alternatives for the same cores, so don't add them. Counts after "machines" are cores.

      one: 1 core and 1 MiB on 1 socket, with 0 GiB of disk
      rank  cluster  machines  total  used  reserved  sellable  stranded  fragmentation  memory  disk  policy
      1     scraps         45     45     0         0        45         0              0       0     0       0
      2     Zeta           16     16     0         0        16         0              0       0     0       0
      3     alpha          16     16     0         0        16         0              0       0     0       0

      big: 16 cores and 16 MiB on 1 socket, with 1 GiB of disk
      rank  cluster  machines  total  used  reserved  sellable  stranded  fragmentation  memory  disk  policy
      1     Zeta            1     16     0         0        16         0              0       0     0       0
      2     alpha           1     16     0         0        16         0              0       0     0       0
      3     scraps          0     45     0         0         0        45             45       0     0       0
      """)
  })
}

test "hosts are listed one by one" with scenarios {
  with_fleet(demo, () => {
    expect run_command("hosts fleet --size large") == printed("""
      {opening}
      large: 16 cores and 65536 MiB on 1 socket, with 200 GiB of disk
      cluster  host  machines  total  used  reserved  sellable  stranded  fragmentation  memory  disk  policy  note
      east     e1           0     64    40         7         0        17             17       0     0       0
      east     e2           0     64    32         7         0        25              9      16     0       0
      east     e3           0     64     8         0         0        56              0       0     0      56  maintenance: firmware update
      west     w1           4     96    16        10        64         6              6       0     0       0
      west     w2           2     96    48        10        32         6              6       0     0       0
      north    n1           0     64     4         7         0        53              5       0    48       0
      north    n2           0     64     0        64         0         0              0       0     0       0
      """)
  })
}

test "one cluster's hosts can be shown, with their notes" with scenarios {
  with_fleet(demo, () => {
    write_file("fleet/guests.csv", "{demo.guests}extra,n2,0,1,1,1\n")
    write_file("fleet/maintenance.csv", "host,reason\nn1,\n")
    lines =
      run_command("hosts fleet --size small --cluster north").stdout.lines().map(line => "{line}")
    expect lines[0] == "Free cores: 123 of 128, on 2 hosts."
    expect lines.last_items(2).map(line => line.words().list().join(" ")) == [
      "north n1 0 64 4 0 0 60 0 0 0 60 maintenance",
      "north n2 0 64 1 63 0 0 0 0 0 0 reserve is short",
    ]

    expect run_command("hosts fleet --cluster south")
      == refused(2, `there's no cluster "south" (the choices are: east, west, north)`)
  })
}

test "a note joins a host's reasons, and shows a short reserve of disk" with scenarios {
  fleet = files_of(
    hosts: [
      "a,east,8+8+8,99+99+99,100,0", "w,west,64,999,100,0", "b,east,8+8,99+99,100,0",
      "c,east,8+8,99+99,100,25",
    ],
    guests: ["g,c,0,0,1,80"],
    marks: ["b,fan\u{1b}[2J", "b,", "b,disk"],
    sizes: ["small,1,1,1,1", "pa\u{1b}ir,2,8,8,0"],
  )

  with_fleet(fleet, () => {
    expect run_command("hosts fleet --cluster east --size pair") == printed("""
      Free cores: 56 of 56, on 3 hosts.
      Guests already use part of the reserve on 1 host.
      Sizes are alternatives for the same cores, so don't add them. Counts after "machines" are cores.

      pair: 8 cores and 8 MiB on 2 sockets, with 0 GiB of disk
      cluster  host  machines  total  used  reserved  sellable  stranded  fragmentation  memory  disk  policy  note
      east     a            3     24     0         0        24         0              0       0     0       0
      east     b            0     16     0         0         0        16              0       0     0      16  maintenance: fan\u{fffd}[2J; disk
      east     c            1     16     0         4         8         4              0       0     0       4  reserve is short
      """)
  })
}

test "names and reasons can't send control codes to the terminal" with scenarios {
  with_fleet(demo, () => {
    write_file("fleet/sizes.csv", "{demo.sizes}a\u{1b}[2J,1,1,1,1\n")
    write_file("fleet/hosts.csv", "{demo.hosts}h\u{1b}[2J,c\u{1b}[2J,1,1,1,0\n")
    write_file("fleet/maintenance.csv", "host,reason\ne3,fan\u{1b}[2J\n")
    for command in [
      "sizes fleet",
      "clusters fleet",
      "hosts fleet",
      "hosts fleet --size x",
      "moves fleet --size x",
    ] {
      outcome = run_command(command)
      shown = outcome.stdout + outcome.stderr
      expect shown.contains("[2J") and not shown.contains("\u{1b}")
    }
  })
}

test "every report can be CSV, with the size on each row" with scenarios {
  with_fleet(demo, () => {
    counts = "machines,total,used,reserved,sellable,stranded,fragmentation,memory,disk,policy"
    expect run_command("sizes fleet --csv") == printed("""
      size,{counts}
      small,67,512,148,105,134,125,0,19,39,67
      large,6,512,148,105,96,163,43,16,48,56
      huge,1,512,148,105,64,195,139,0,0,56
      """)
    expect run_command("--csv clusters fleet --size huge") == printed("""
      size,rank,cluster,{counts}
      huge,1,west,1,192,64,20,64,44,44,0,0,0
      huge,2,east,0,192,80,14,0,98,42,0,0,56
      huge,3,north,0,128,4,71,0,53,53,0,0,0
      """)
    write_file("fleet/maintenance.csv", "host,reason\nw2,\"fan, left\"\nw2,disk\n")
    expect run_command("hosts fleet --cluster west --csv") == printed("""
      size,cluster,host,{counts},note
      small,west,w1,35,96,16,10,70,0,0,0,0,0,
      small,west,w2,0,96,48,0,0,48,0,0,0,48,"maintenance: fan, left; disk"
      large,west,w1,4,96,16,10,64,6,6,0,0,0,
      large,west,w2,0,96,48,0,0,48,0,0,0,48,"maintenance: fan, left; disk"
      huge,west,w1,1,96,16,10,64,6,6,0,0,0,
      huge,west,w2,0,96,48,0,0,48,0,0,0,48,"maintenance: fan, left; disk"
      """)
  })
}

test "a plan shows its moves, and what it does to every size" with scenarios {
  with_fleet(crowded, () => {
    expect run_command("moves fleet --size huge") == printed("""
      The plan has 2 moves. 1 guest is pinned.

      huge: 64 cores and 262144 MiB on 2 sockets, with 800 GiB of disk
      step  guest    cores  memory_mib  cluster  from  to  socket  machines
      1     db-1        24       98304  west     w2    w3  0+1            0
      1     cache-1     14       57344  west     w2    w1  0              1

      Machines for sale. Sizes are alternatives for the same cores, so don't add them.
      size   before  after
      small      69     69
      large       7      6
      huge        0      1
      """)
  })
}

test "a plan quotes names in CSV, and sends no control codes" with scenarios {
  hosts = ["a,east,8,32768,1000,0", "b,east,2,32768,1000,0"]
  guests = ["\"g,\u{1b}x\",a,0,2,1,1,"]
  with_fleet(files_of(hosts, guests, sizes: three_sizes, extra: "pinned"), () => {
    expect run_command("moves fleet --size big --csv") == planned([`1,"g,x",2,1,east,a,b,0,1`])
    expect run_command("moves fleet --size big").stdout.contains(" g,x ")
  })
}

// Checks that a report is `lines` as CSV, and that its tables have the same rows.
fn expect_report(fleet: Model, command: Str, lines: [Text]) {
  expect run_command("{command} fleet --csv") == printed(lines.join("\n"))

  tables = run_command("{command} fleet").stdout
  expect tables.starts_with("{fleet.opening()}Sizes are alternatives")
  var rows = List<Text>(), size = ""
  for line in tables.lines()
      .filter(line => not line.is_blank())[fleet.opening().lines().size + 1..] {
    if line.cut(':') is (name, some(_)) {
      size = "{name} "  // A table's title names the size, which CSV has on every row.
    } else if not line.contains("machines") {
      rows.push(size + line.words().list().join(" "))
    }
  }

  expect rows == lines[1..].map(line => "{line.replace(",", " ").trim()}")
}

fn expect_as_modeled(fleet: Model) {
  write_model(fleet)
  if fleet.bad_file() is some(file) {
    outcome = run_command("hosts fleet")
    expect (outcome.exit_code, outcome.stdout) == (1, "")
    expect outcome.stderr.starts_with("stranded: {file}:")
  } else {
    reports = fleet.reports()
    expect_report(fleet, "sizes", reports.sizes)
    expect_report(fleet, "clusters", reports.clusters)
    expect_report(fleet, "hosts", reports.hosts)
  }
}

test "every report agrees with a plain model" with scenarios {
  with_no_fleet(() => {
    var rng = random.new(1), refusals = Map<Text, Int>(), reasons = [0; 4]
    for _ in 0..170 {
      fleet = model.draw(edit rng)
      expect_as_modeled(fleet)
      if fleet.bad_file() is some(file) {
        refusals.increment(file)
        continue
      }

      for at, cell in fleet.reports().sizes[1].split(',').list().last_items(4) {
        reasons[at] += Int(cell != "0")
      }
    }

    // The fleets really do include bad ones, and each reason.
    expect refusals["hosts.csv"] >= 10 and refusals["guests.csv"] >= 10
    expect reasons.all(fleets => fleets >= 10)
  })
}
