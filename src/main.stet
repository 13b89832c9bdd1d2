// The command: reads a fleet's folder, and prints one report about it.
import cli
import io
import system
import ./inventory { Files, Fleet, UnknownName }
import ./names { Name }
import ./report { View }
import ./rows { BadInput }

// Reports how much of a fleet's free capacity can be sold, and why the rest is stranded.
// FOLDER holds hosts.csv, guests.csv, maintenance.csv and sizes.csv.
data Options {
  csv: Bool,  // print CSV, for other programs to read
  command: Command,
}

type Command =
  | sizes(folder: cli.File)                     // compare the sizes on sale, over the whole fleet
  | clusters(folder: cli.File, ClusterOptions)  // rank the clusters by sellable room, for each size
  | hosts(folder: cli.File, HostOptions)        // show what fits on each host, for each size

data ClusterOptions {
  size: Name?,  // show only this size
}

data HostOptions {
  size: Name?,     // show only this size
  cluster: Name?,  // show only this cluster's hosts
}

Options is cli.Cli { command as "COMMAND" }
ClusterOptions is cli.Cli { size as "--size NAME" }
HostOptions is cli.Cli { size as "--size NAME", cluster as "--cluster NAME" }

fn read_fleet(folder: Path, size: Name? = none, cluster: Name? = none) -> Fleet {
  var fleet = inventory.parse_fleet(Files {
    hosts: io.read_text("{folder}/hosts.csv"),
    guests: io.read_text("{folder}/guests.csv"),
    maintenance: io.read_text("{folder}/maintenance.csv"),
    sizes: io.read_text("{folder}/sizes.csv"),
  })

  if size is some(name) { fleet.keep_only_size(name) }
  if cluster is some(name) { fleet.keep_only_cluster(name) }
  fleet
}

// Returns the part of the fleet that the command asks about, and the view of it.
fn prepare(command: Command) -> (Fleet, View) {
  match command {
    :sizes(folder) => (read_fleet(folder.path()), :sizes)
    :clusters(folder, only) => (read_fleet(folder.path(), only.size), :each_size(:clusters))
    :hosts(folder, only) => (read_fleet(folder.path(), only.size, only.cluster), :each_size(:hosts))
  }
}

fn report_error(exit_code: u8, message: Str) -> u8 {
  io.report(exit_code, "stranded: {system.unquoted_line(message)}")
}

fn main() -> u8 {
  options = cli.read<Options>("stranded") catch e { return cli.report(e) }
  (fleet, view) = prepare(options.command) catch e {
    return match e {
      BadInput(bad) => report_error(1, bad.describe())
      io.Error(unreadable) => report_error(2, "{unreadable}")
      UnknownName(unknown) => report_error(2, unknown.describe())
    }
  }

  io.with_stdout(add => {
    if options.csv {
      report.write_csv(fleet, view, add)
    } else {
      report.write_tables(fleet, view, add)
    }
  }) catch e {
    return report_error(3, "the output is incomplete: {e}")
  }

  0
}
