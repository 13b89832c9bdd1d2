// The command: reads a fleet's folder, and prints one report or plan about it.
import cli
import io
import system
import ./fleet { Fleet, UnknownName }
import ./inventory
import ./names { Name }
import ./report { View }
import ./rows { BadInput }
import ./search
import ./sizes { Positive }
import ./snapshot

// Reports how much of a fleet's free capacity can be sold, and why the rest is stranded.
// FOLDER holds hosts.csv, guests.csv, maintenance.csv and sizes.csv.
data Options {
  csv: Bool,  // print CSV, for other programs to read
  command: Command,
}

type Command =
  | sizes(folder: cli.File)  // compare the sizes on sale, over the whole fleet
  | clusters(folder: cli.File, ClusterOptions)  // rank the clusters by sellable room, for each size
  | hosts(folder: cli.File, HostOptions)  // show what fits on each host, for each size
  | moves(folder: cli.File, MoveOptions)  // plan moves that make room for a size, up to --max-moves

data ClusterOptions {
  size: Name?,  // show only this size
}

data HostOptions {
  size: Name?,     // show only this size
  cluster: Name?,  // show only this cluster's hosts
}

data MoveOptions {
  size: Name,            // make room for this size
  want: Positive?,       // stop when N machines fit, or exit with 4 if they never do
  max_moves: Positive?,  // make at most N moves, in whole steps
  cluster: Name?,        // plan only for this cluster
}

Options is cli.Cli { command as "COMMAND" }
ClusterOptions is cli.Cli { size as "--size NAME" }
HostOptions is cli.Cli { size as "--size NAME", cluster as "--cluster NAME" }

MoveOptions is cli.Cli {
  size as "--size NAME",
  want as "--want N",
  max_moves as "--max-moves N",
  cluster as "--cluster NAME"
}

fn read_options() -> Options {
  options = cli.read<Options>("stranded", reject_repeats: true)

  // `reject_repeats` lets a flag be repeated. After `--`, a word is a folder's name.
  words = Env.args()
  flags_end = words.find_where(word => word == "--") else words.size
  if words[..flags_end].count(word => word == "--csv") > 1 {
    fail cli.invalid("stranded", "--csv was given twice")
  }

  options
}

fn read_fleet(folder: Path, size: Name? = none, cluster: Name? = none) -> Fleet {
  var fleet = inventory.parse_fleet(snapshot.read_files(folder))
  if size is some(name) { fleet.keep_only_size(name) }
  if cluster is some(name) { fleet.keep_only_cluster(name) }
  fleet
}

// The fleet keeps every size, since room for one can cost another.
fn prepare_plan(folder: Path, options: MoveOptions) -> (Fleet, View, Int?) {
  var fleet = inventory.parse_fleet(snapshot.read_files(folder), :with_guests)
  size = fleet.size_named(options.size)
  if options.cluster is some(name) { fleet.keep_only_cluster(name) }
  outcome = search.find_plan(fleet, size, options.want, options.max_moves)
  (fleet, :moves(take outcome.plan), outcome.left_out)
}

// Returns the part of the fleet that the command asks about, the view of it, and the length of
// any step that --max-moves left out.
fn prepare(command: Command) -> (Fleet, View, Int?) {
  match command {
    :sizes(folder) => (read_fleet(folder.path()), :sizes, none)
    :clusters(folder, only) => (read_fleet(folder.path(), only.size), :each_size(:clusters), none)
    :hosts(folder, only) =>
      (read_fleet(folder.path(), only.size, only.cluster), :each_size(:hosts), none)
    :moves(folder, options) => prepare_plan(folder.path(), options)
  }
}

fn report_error(exit_code: u8, message: Str) -> u8 {
  io.report(exit_code, "stranded: {system.unquoted_line(message)}")
}

fn report_limit(left_out: Int?) {
  if left_out is some(count) {
    noun = if count == 1 { "move" } else { "moves" }
    io.print_error("stranded: --max-moves ended the plan: the next step needs {count} {noun}")
  }
}

fn main() -> u8 {
  options = read_options() catch e { return cli.report(e) }
  (fleet, view, left_out) = prepare(options.command) catch e {
    return match e {
      BadInput(bad) => report_error(1, bad.describe())
      io.Error(unreadable) => report_error(2, "{unreadable}")
      UnknownName(unknown) => report_error(2, unknown.describe())
    }
  }

  io.with_stdout(add => {
    if options.csv {
      report.write_csv(fleet, view, add)
    } else {
      report.write_tables(fleet, view, add)
    }
  }) catch e {
    report_limit(left_out)
    return report_error(3, "the output is incomplete: {e}")
  }

  report_limit(left_out)
  if options.command is :moves(_, asked)
      and asked.want is some(want)
      and view is :moves(plan)
      and plan.machines < want {
    noun = if plan.machines == 1 { "machine" } else { "machines" }
    return report_error(4, "the plan reaches only {plan.machines} {noun}, of the {want} wanted")
  }

  0
}
