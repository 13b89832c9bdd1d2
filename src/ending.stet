// How a plan ended, and what standard error says about that.

// If --max-moves ended the plan, `left_out` is how many moves the next step has.
pub data Ending { left_out: Int? = none, shortfall: Shortfall? = none }

// The plan reached fewer machines than --want.
pub data Shortfall { machines: Int, want: Int }

pub fn Ending.new(machines: Int, want: Int?, left_out: Int?) -> Ending {
  if want is some(enough) and machines < enough {
    return Ending { left_out, shortfall: Shortfall { machines, want: enough } }
  }

  Ending { left_out }
}

pub fn Ending.limit_message(self) -> Text? {
  moves = counted(try @left_out, "move", "moves")
  "--max-moves ended the plan: the next step needs {moves}"
}

pub fn Ending.shortfall_message(self) -> Text? {
  shortfall = try @shortfall
  machines = counted(shortfall.machines, "machine", "machines")
  "the plan reaches only {machines}, of the {shortfall.want} wanted"
}

// This isn't `with_noun`, which would write 1200 as 1,200. These messages' numbers have no commas.
fn counted(count: Int, one: Str, several: Str) -> Text {
  "{count} {if count == 1 { one } else { several }}"
}
