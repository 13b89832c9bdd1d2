// The command: reads a fleet's folder, and prints one report or plan about it.
import cli
import io
import system
import ./ending { Ending }
import ./fleet { Fleet, UnknownName }
import ./inventory { Detail }
import ./names { Name }
import ./report { View }
import ./rows { BadInput }
import ./search { Outcome }
import ./sizes { Positive }
import ./snapshot

// Reports how much of a fleet's free capacity can be sold, and why the rest is stranded.
// FOLDER holds hosts.csv, guests.csv, maintenance.csv and sizes.csv.
data Options {
  csv: Bool,  // print CSV, for other programs to read
  command: Command,
}

type Command =
  | sizes(folder: cli.File)  // compare the sizes on sale, over the whole fleet
  | clusters(folder: cli.File, ClusterOptions)  // rank the clusters by sellable room, for each size
  | hosts(folder: cli.File, HostOptions)  // show what fits on each host, for each size
  | moves(folder: cli.File, MoveOptions)  // plan moves that make room for a size, up to --max-moves

data ClusterOptions {
  size: Name?,  // show only this size
}

data HostOptions {
  size: Name?,     // show only this size
  cluster: Name?,  // show only this cluster's hosts
}

data MoveOptions {
  size: Name,            // make room for this size
  want: Positive?,       // stop when N machines fit, or exit with 4 if they never do
  max_moves: Positive?,  // make at most N moves, in whole steps
  cluster: Name?,        // plan only for this cluster
}

Options is cli.Cli { command as "COMMAND" }
ClusterOptions is cli.Cli { size as "--size NAME" }
HostOptions is cli.Cli { size as "--size NAME", cluster as "--cluster NAME" }

MoveOptions is cli.Cli {
  size as "--size NAME",
  want as "--want N",
  max_moves as "--max-moves N",
  cluster as "--cluster NAME"
}

fn read_options() -> Options {
  options = cli.read<Options>("stranded", reject_repeats: true)

  // `reject_repeats` lets a flag be repeated. After `--`, a word is a folder's name.
  words = Env.args()
  flags_end = words.find_where(word => word == "--") else words.size
  if words[..flags_end].count(word => word == "--csv") > 1 {
    fail cli.invalid("stranded", "--csv was given twice")
  }

  options
}

// `fleet` is the part that the command asks about. Only a plan has anything in its `ending`.
data Answer { fleet: Fleet, view: View, ending: Ending = Ending {} }

fn answer_to(command: Command) -> Answer {
  (folder, detail) = match command {
    :sizes(folder) | :clusters(folder, _) | :hosts(folder, _) => (folder, Detail.hosts_only)
    :moves(folder, _) => (folder, Detail.with_guests)
  }

  var fleet = inventory.parse_fleet(snapshot.read_files(folder.path()), detail)
  match command {
    :sizes(_) => Answer { fleet, view: :sizes }
    :clusters(_, only) => {
      fleet.keep_only(size: only.size)
      Answer { fleet, view: :each_size(:clusters) }
    }
    :hosts(_, only) => {
      fleet.keep_only(only.size, only.cluster)
      Answer { fleet, view: :each_size(:hosts) }
    }
    :moves(_, asked) => {
      size = fleet.size_named(asked.size)

      // Every size stays, since room for one can cost another.
      fleet.keep_only(cluster: asked.cluster)
      Outcome { plan, ending } = search.find_plan(fleet, size, asked.want, asked.max_moves)
      Answer { fleet, view: :moves(plan), ending }
    }
  }
}

// Returns the error if the output is incomplete.
fn write_output(answer: Answer, as_csv: Bool) -> io.Error? {
  io.with_stdout(add => {
    if as_csv {
      report.write_csv(answer.fleet, answer.view, add)
    } else {
      report.write_tables(answer.fleet, answer.view, add)
    }
  }) catch e {
    return e
  }

  none
}

fn report_error(exit_code: u8, message: Str) -> u8 {
  io.report(exit_code, "stranded: {system.unquoted_line(message)}")
}

// Prints the answer and any messages about it, and returns the exit code.
fn print(answer: Answer, as_csv: Bool) -> u8 {
  // The limit is reported even for a plan that can't be written, and is no failure.
  write_error = write_output(answer, as_csv)
  if answer.ending.limit_message() is some(message) { io.print_error("stranded: {message}") }
  if write_error is some(e) { return report_error(3, "the output is incomplete: {e}") }
  if answer.ending.shortfall_message() is some(message) { return report_error(4, message) }
  0
}

fn main() -> u8 {
  options = read_options() catch e { return cli.report(e) }
  answer = answer_to(options.command) catch e {
    return match e {
      BadInput(bad) => report_error(1, bad.describe())
      io.Error(unreadable) => report_error(2, "{unreadable}")
      UnknownName(unknown) => report_error(2, unknown.describe())
    }
  }

  print(answer, options.csv)
}
