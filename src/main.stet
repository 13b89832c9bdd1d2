// The command: reads a fleet's folder, and prints one report about it.
import cli
import io
import system
import ./inventory { Files, Fleet }
import ./report
import ./rows { BadInput }

// Reports how much of a fleet's free capacity can be sold, and why the rest is stranded.
// FOLDER holds hosts.csv, guests.csv, maintenance.csv and sizes.csv.
data Options { command: Command }

type Command =
  | sizes(folder: cli.File)  // compare the sizes on sale, over the whole fleet

Options is cli.Cli { command as "COMMAND" }

fn read_fleet(folder: Path) -> Fleet {
  inventory.parse_fleet(Files {
    hosts: io.read_text("{folder}/hosts.csv"),
    guests: io.read_text("{folder}/guests.csv"),
    maintenance: io.read_text("{folder}/maintenance.csv"),
    sizes: io.read_text("{folder}/sizes.csv"),
  })
}

fn report_error(exit_code: u8, message: Str) -> u8 {
  io.report(exit_code, "stranded: {system.unquoted_line(message)}")
}

fn main() -> u8 {
  options = cli.read<Options>("stranded") catch e { return cli.report(e) }
  :sizes(folder) = options.command
  fleet = read_fleet(folder.path()) catch e {
    return match e {
      BadInput(bad) => report_error(1, bad.describe())
      io.Error(unreadable) => report_error(2, "{unreadable}")
    }
  }

  io.with_stdout(add => add(report.by_size(fleet))) catch e {
    return report_error(3, "the output is incomplete: {e}")
  }

  0
}
