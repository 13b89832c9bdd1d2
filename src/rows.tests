import server/scenarios { run_command, write_file }
import ./helpers { files_of, problem_in }
import ./inventory { Detail, parse_fleet }
import ./main { demo, expect_always_refused, with_fleet }
import ./names { Name }
import ./pins { with_pins }
import ./records { Files }

data Pair { name: Name, count: u8 }

Pair is csv.Csv

fn pairs_in(text: Str) -> List<Text> {
  var seen = List<Text>()
  with_rows<Pair>("f.csv", text, (edit pairs) => {
    while pairs.next() is some(pair) {
      if pair.count == 13 { fail pairs.locate(BadRow { message: "unlucky" }) }
      seen.push("{pair.name}={pair.count}")
    }
  })

  seen
}

fn pair_problem(text: Str) -> Text {
  _ = pairs_in(text) catch e { return "{e.line else 0}: {e.message}" }
  "accepted"
}

expect pairs_in("name,count\n").is_empty()

expect pairs_in("\u{feff}count, rack, name\r\n1, r7, a\r\n\r\n,,\r\n2,,\"b,c\"\r\n")
  == ["a=1", "b,c=2"]

expect pair_problem("") == `0: the header has no column "name"`
expect pair_problem("name,cuont\n") == `0: the header has no column "count"`
expect pair_problem("name,count\na,1\n\nb,13\n") == "4: unlucky"
expect pair_problem("name,count\n ,1\n") == "2: name: can't be blank"
expect pair_problem("name,count\na,-1\n") == "2: count: must be from 0 to 255"
expect pair_problem("name,count\na,\n") == "2: count: is empty, but must be a whole number"
expect pair_problem("name,count\na\n") == "2: a row has a different number of cells than the header"
expect pair_problem("name,count\n\"a,1\n") == "2: {stray_quote}"
expect pair_problem("name,count, name\n") == "1: two columns have the same name"

// ## Stray quotes

const stray_quote =
  "a quote isn't closed on its line: a cell can't hold a line break, so a quote may be stray"

// What may be written in a column that is ignored.
table Remark    | written: Str | is_stray: Bool {
  empty         | ""           | false
  word          | "x"          | false
  quoted_comma  | `"x,y"`      | false
  doubled_quote | `"2"" disk"` | false
  quoted_ditto  | `""""`       | false
  ditto         | `"`          | true
  unclosed      | `"x""`       | true
  lf            | "\"x\ny\""   | true
  cr_lf         | "\"\r\n\""   | true
  cr            | "\"x\ry\""   | true
}

// The first remark is a heading. A stray quote's row is named, whatever the later rows hold.
test "each line is a row, or the first that isn't is named" (remarks: [Remark; 4], is_crlf: Bool) {
  ending = if is_crlf { "\r\n" } else { "\n" }
  is_remark_first = each(false, true)
  var text = ""
  for at, remark in remarks {
    cells = if at == 0 { "name,count" } else { "r{at},{at}" }
    text.add(if is_remark_first { "{remark.written},{cells}" } else { "{cells},{remark.written}" })
    text.add(ending + ending)
  }

  if remarks.find_where(remark => remark.is_stray) is some(at) {
    expect pair_problem(text) == "{2 * at + 1}: {stray_quote}"
  } else {
    expect pairs_in(text) == ["r1=1", "r2=2", "r3=3"]
  }
}

test "a line break is refused where trimming or a blank row would hide it" {
  expect pair_problem("\u{feff}\n\nname,\"count\n\"\na,1\n") == "3: {stray_quote}"
  expect pair_problem("name,count\n{each("\"a\n\",1", "a,\"\n1\"", "\"\n\",")}\n")
    == "2: {stray_quote}"
}

test "a problem above a stray quote is still the one that is reported" {
  expect pair_problem("name,count\na,13\nb,\"\nc,\"\n") == "2: unlucky"
  expect pair_problem("name,count\na\",1\nb,\"\nc,\"\n") == "2: an unquoted cell contains a quote"
}

test "ditto marks don't lose a mark" with scenarios {
  with_fleet(demo, () => {
    write_file("fleet/maintenance.csv", "{demo.maintenance}w1,\"\nw2,\"\n")
    expect_always_refused("maintenance.csv:3: {stray_quote}")
  })
}

test "ditto marks in an ignored column don't lose a guest" with scenarios {
  with_fleet(demo, () => {
    lines = [
      "guest,host,socket,cores,memory_mib,disk_gib,owner",
      "a,e1,0,4,16384,50,acme",
      `b,e1,0,4,16384,50,"`,
      `c,e2,0,16,65536,50,"`,
    ]

    write_file("fleet/guests.csv", lines.map(line => "{line}\r\n").join(""))
    expect_always_refused("guests.csv:3: {stray_quote}")
  })
}

test "a heading doesn't swallow a mark" with scenarios {
  with_fleet(demo, () => {
    write_file("fleet/maintenance.csv", "host,reason,\"\nw1,fan,\"\nw2,bios,\n")
    expect_always_refused("maintenance.csv:1: {stray_quote}")
  })
}

// ## Files that are cut short

const cut_short =
  "the last line has no line ending, so the file may be cut short: add a line ending if it's whole"

test "a file that stops anywhere inside a line is said to be cut there" {
  whole = files_of(
    hosts: ["a,east,8+4,64+32,100,10", "", `b,"far, west",1,1,1,100`],
    guests: ["g,a,1+0,4+1,30+5,20", ",,,,,", "h,a,0,1,1,10"],
    marks: [`a,"2"" disk"`, "b,fan"],
    sizes: ["small,1,2,8,10", "large,2,8,64,100"],
  )

  expect problem_in(whole) == "accepted"
  for (line, text) in cuts(whole.hosts) {
    expect problem_in(Files { ..whole, hosts: text }) == "hosts.csv:{line}: {cut_short}"
  }

  for (line, text) in cuts(whole.guests) {
    expect problem_in(Files { ..whole, guests: text }) == "guests.csv:{line}: {cut_short}"
  }

  for (line, text) in cuts(whole.maintenance) {
    expect problem_in(Files { ..whole, maintenance: text }) == "maintenance.csv:{line}: {cut_short}"
  }

  for (line, text) in cuts(whole.sizes) {
    expect problem_in(Files { ..whole, sizes: text }) == "sizes.csv:{line}: {cut_short}"
  }
}

// Every start of the text that stops inside a line, with either line ending, and that line's
// number.
fn cuts(text: Str) -> List<(Int, Text)> {
  var found = List<(Int, Text)>()
  for ending in ["\n", "\r\n"] {
    var above = ""
    for at, line in text.lines() {
      ended = "{line}{ending}"
      for size in 1..ended.size { found.push((at + 1, "{above}{ended[..size]}")) }
      above.add(ended)
    }
  }

  found
}

test "a reserve that is cut from 100 to 10 doesn't put the spare on sale" with scenarios {
  with_fleet(demo, () => {
    write_file("fleet/hosts.csv", demo.hosts[..demo.hosts.size - 2])
    expect_always_refused("hosts.csv:8: {cut_short}")
  })
}

test "a file that is cut after its header doesn't lose its marks" with scenarios {
  with_fleet(demo, () => {
    write_file("fleet/maintenance.csv", "host,reason")
    expect_always_refused("maintenance.csv:1: {cut_short}")
  })
}

// ## Extra and repeated columns

// A heading that no file's rows need, as it may be written.
table Extra | written: Str {
  note      | "note"
  padded    | " note\t"
  quoted    | `"note"`
  comma     | `"a,""b"""`
  accented  | "\u{feff}é"
  empty     | ""
  space     | " "
}

// Each extra column goes in at a place that its number picks.
fn with_extras(text: Str, extras: [(u8, Extra)]) -> Text {
  var wider = ""
  for number, line in text.lines() {
    var cells = line.split(',').map(cell => "{cell}")
    for (place, extra) in extras {
      cells.insert(Int(place) % (cells.size + 1), if number == 0 { extra.written } else { "1" })
    }

    wider.add("{cells.join(",")}\n")
  }

  wider
}

// What may come above a header, and end each line.
table Layout | above: Str       | ending: Str {
  plain      | ""               | "\n"
  marked     | "\u{feff}"       | "\r\n"
  spaced     | "\u{feff}\r\n\n" | "\n"
}

fn laid_out(input: Files, layout: Layout, extras: [(u8, Extra)]) -> Files {
  texts = [input.hosts, input.guests, input.maintenance, input.sizes].map(
    text => layout.above + with_extras(text, extras).replace("\n", layout.ending)
  )
  Files { hosts: texts[0], guests: texts[1], maintenance: texts[2], sizes: texts[3] }
}

test "extra columns change no fleet and no problem, whatever their headings" (
  extras: List<(u8, Extra)>,
  layout: Layout,
) {
  detail = each(Detail.all)
  good = Files { ..with_pins(["yes", "no"]), maintenance: "host,reason\na,fan\n" }
  expect parse_fleet(laid_out(good, layout, extras), detail) == parse_fleet(good, detail)

  for bad in [
    files_of(["a,east,1,1,1,0", "a,west,1,1,1,0"]),
    files_of(sizes: ["s,1,0,1,1"]),
    files_of(guests: ["g,a,0,1,1,1,1"]),
    files_of(marks: ["a,\"", "a,\""]),
    Files { ..good, maintenance: "host,why\n" },
  ] {
    expect problem_in(laid_out(bad, layout, extras), detail)
      == problem_in(laid_out(bad, layout, []), detail)
  }
}

test "extra columns with the same heading stop no command" with scenarios {
  with_fleet(demo, () => {
    expected = run_command("sizes fleet")
    for header in ["host,reason,note,note", "host, reason, , "] {
      write_file("fleet/maintenance.csv", "{header}\ne3,firmware update,a,b\n")
      expect run_command("sizes fleet") == expected
    }
  })
}

// Repeats one of the file's columns, after two extra ones.
fn with_repeat(text: Str, column: Int) -> Text {
  lines = text.lines()
  var wider = "{lines[0]},note,note, {lines[0].split(',').list()[column]}\n"
  for line in lines[1..] { wider.add("{line},,,{line.split(',').list()[column]}\n") }
  wider
}

test "a column that is read is refused if it's there twice" {
  detail = each(Detail.all)
  input = files_of(guests: each([], ["g,a,0,1,1,1"]))
  twice = "1: two columns have the same name"
  for column in 0..6 {
    expect problem_in(Files { ..input, hosts: with_repeat(input.hosts, column) }, detail)
      == "hosts.csv:{twice}"
    expect problem_in(Files { ..input, guests: with_repeat(input.guests, column) }, detail)
      == "guests.csv:{twice}"
  }

  for column in 0..2 {
    maintenance = with_repeat(input.maintenance, column)
    expect problem_in(Files { ..input, maintenance }, detail) == "maintenance.csv:{twice}"
  }

  for column in 0..5 {
    expect problem_in(Files { ..input, sizes: with_repeat(input.sizes, column) }, detail)
      == "sizes.csv:{twice}"
  }
}
