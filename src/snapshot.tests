import file_details
import sim
import system
import tasks
import server/scenarios { run_command, write_file }
import ./main { demo, refused, with_fleet, with_no_fleet }

// Each file differs between these exports, so that a mix of them has a report of its own.
fn write_exports(old_folder: Str, new_folder: Str) {
  for (name, text, added) in [
    ("hosts", demo.hosts, "w3,west,32+32,131072+131072,2000,0"),
    ("guests", demo.guests, "new-1,w1,0,24,98304,500"),
    ("maintenance", demo.maintenance, "w2,fan"),
    ("sizes", demo.sizes, "tiny,1,1,1024,1"),
  ] {
    write_file("{old_folder}/{name}.csv", text)
    write_file("{new_folder}/{name}.csv", "{text}{added}\n")
  }
}

// The ways to publish an export. Each swaps the names `a` and `b`, so doing it again undoes it.
table Publishing | folder: Str | old_folder: Str | new_folder: Str {
  link           | "a"         | "x"             | "y"
  link_above     | "a/fleet"   | "x/fleet"       | "y/fleet"
  rename         | "a"         | "a"             | "b"
  rename_above   | "a/fleet"   | "a/fleet"       | "b/fleet"
  links_inside   | "."         | "a"             | "b"
}

fn swap_exports() { expect io.swap("a", "b") }

// Waits for the `count`th file operation from now, and swaps the exports just before it. Gives up
// if the run has ended first.
fn swap_before_operation(count: Int) {
  swapped = tasks.Notify.new()
  _ = sim.pause_at_file_operation(
    count,
    1m,
    () => swapped.wait(10s),
    _ => {
      swap_exports()
      swapped.wake_all()
    },
  )
}

test "a run answers for one export or for none, whenever they are swapped" with scenarios {
  set_time_limit(120s)
  way = each(Publishing.all)
  command = "{each("sizes", "clusters", "hosts", "moves --size large")} {way.folder}"
  is_listable = each(true, false)
  with_no_fleet(() => {
    write_exports(way.old_folder, way.new_folder)
    if way is :link | :link_above {
      file_details.make_symlink("x", "a")
      file_details.make_symlink("y", "b")
    } else if way is :links_inside {
      file_details.make_symlink("a/hosts.csv", "hosts.csv")
      file_details.make_symlink("a/guests.csv", "guests.csv")
      file_details.make_symlink("a/maintenance.csv", "maintenance.csv")
      file_details.make_symlink("a/sizes.csv", "sizes.csv")
    }

    if not is_listable {
      for folder in [way.old_folder, way.new_folder] {
        file_details.chmod(system.any_path(folder), 0o111)
      }
    }

    before = run_command(command)
    swap_exports()
    start = sim.file_operations()
    after = run_command(command)
    operations = sim.file_operations() - start
    expect before.exit_code == 0 and after.exit_code == 0 and before != after and operations >= 4

    for operation in 1..=operations {
      for gap in 1..=operations - operation + 1 {
        (outcome, _) = tasks.all(
          () => run_command(command),
          () => {
            swap_before_operation(operation)
            swap_before_operation(gap)  // With the last gap, they stay swapped.
          },
        )

        if outcome != before and outcome != after {
          expect (outcome.exit_code, outcome.stdout) == (2, "")
        }
      }
    }
  })
}

// The simulated machine's working folder is /here.
test "a file may be a link to another in its folder, but not to one outside" with scenarios {
  with_fleet(demo, () => {
    expected = run_command("sizes fleet")
    write_file("fleet/data/rows", demo.guests)
    write_file("outside", demo.guests)
    file_details.make_symlink("data", "fleet/latest")
    file_details.make_symlink("fleet", "current")
    targets: List<Path> = [
      "data/rows", "latest/rows", "../fleet/data/rows", "/here/current/latest/rows",
    ]
    for target in targets {
      io.remove("fleet/guests.csv")
      file_details.make_symlink(target, "fleet/guests.csv")
      for folder in ["fleet", "current", "current/", "/here/current", "current/data/.."] {
        expect run_command("sizes {folder}") == expected
      }
    }

    io.remove("fleet/guests.csv")
    file_details.make_symlink("../outside", "fleet/guests.csv")
    expect run_command("sizes fleet") == refused(2, `"fleet/guests.csv": access is denied`)
  })
}

test "the folder needn't be one that can be listed" with scenarios {
  with_fleet(demo, () => {
    expected = run_command("sizes fleet")
    file_details.chmod("fleet", 0o111)
    expect run_command("sizes fleet") == expected
  })
}

test "a file that isn't UTF-8 is refused" with scenarios {
  with_fleet(demo, () => {
    write_file("fleet/maintenance.csv", concat(["host,reason\ne1,caf", [0xe9]]))
    expect run_command("sizes fleet") == refused(2, `"fleet/maintenance.csv": it isn't UTF-8 text`)
  })
}
