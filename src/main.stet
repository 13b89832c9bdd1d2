// The command: reads a fleet's folder, and prints one report about it.
import cli
import io
import system
import ./inventory { Files, Fleet, UnknownName }
import ./report { View }
import ./rows { BadInput }

// Reports how much of a fleet's free capacity can be sold, and why the rest is stranded.
// FOLDER holds hosts.csv, guests.csv, maintenance.csv and sizes.csv.
data Options { command: Command }

type Command =
  | sizes(folder: cli.File)                     // compare the sizes on sale, over the whole fleet
  | clusters(folder: cli.File, ClusterOptions)  // rank the clusters by sellable room, for each size

data ClusterOptions {
  size: Text?,  // show only this size
}

Options is cli.Cli { command as "COMMAND" }
ClusterOptions is cli.Cli { size as "--size NAME" }

fn read_fleet(folder: Path, size: Text?) -> Fleet {
  var fleet = inventory.parse_fleet(Files {
    hosts: io.read_text("{folder}/hosts.csv"),
    guests: io.read_text("{folder}/guests.csv"),
    maintenance: io.read_text("{folder}/maintenance.csv"),
    sizes: io.read_text("{folder}/sizes.csv"),
  })

  if size is some(name) { fleet.keep_only_size(name) }
  fleet
}

// Returns the part of the fleet that the command asks about, and the view of it.
fn prepare(command: Command) -> (Fleet, View) {
  match command {
    :sizes(folder) => (read_fleet(folder.path(), none), :sizes)
    :clusters(folder, only) => (read_fleet(folder.path(), only.size), :clusters)
  }
}

fn report_error(exit_code: u8, message: Str) -> u8 {
  io.report(exit_code, "stranded: {system.unquoted_line(message)}")
}

fn main() -> u8 {
  options = cli.read<Options>("stranded") catch e { return cli.report(e) }
  (fleet, view) = prepare(options.command) catch e {
    return match e {
      BadInput(bad) => report_error(1, bad.describe())
      io.Error(unreadable) => report_error(2, "{unreadable}")
      UnknownName(unknown) => report_error(2, unknown.describe())
    }
  }

  io.with_stdout(add => report.write(fleet, view, add)) catch e {
    return report_error(3, "the output is incomplete: {e}")
  }

  0
}
