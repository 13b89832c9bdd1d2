import ./names { Name }

data Pair { name: Name, count: u8 }

Pair is csv.Csv

fn pairs_in(text: Str) -> List<Text> {
  var seen = List<Text>(), pairs = open_rows<Pair>("f.csv", text)
  while pairs.next() is some(pair) {
    if pair.count == 13 { fail pairs.locate(BadRow { message: "unlucky" }) }
    seen.push("{pair.name}={pair.count}")
  }

  seen
}

fn problem_in(text: Str) -> Text {
  _ = pairs_in(text) catch e { return "{e.line else 0}: {e.message}" }
  "accepted"
}

expect pairs_in("name,count\n").is_empty()

expect pairs_in("\u{feff}count, rack, name\r\n1, r7, a\r\n\r\n,,\r\n2,,\"b,c\"\r\n")
  == ["a=1", "b,c=2"]

expect problem_in("") == `0: the header has no column "name"`
expect problem_in("name,cuont\n") == `0: the header has no column "count"`
expect problem_in("name,count\na,1\n\nb,13\n") == "4: unlucky"
expect problem_in("name,count\n ,1\n") == "2: name: can't be blank"
expect problem_in("name,count\na,-1\n") == "2: count: must be from 0 to 255"
expect problem_in("name,count\na,\n") == "2: count: is empty, but must be a whole number"
expect problem_in("name,count\na\n") == "2: a row has a different number of cells than the header"
expect problem_in("name,count\n\"a,1\n") == "2: {stray_quote}"
expect problem_in("name,count, name\n") == "1: two columns have the same name"

const stray_quote =
  "a quote isn't closed on its line: a cell can't hold a line break, so a quote may be stray"

// What may be written in a column that is ignored.
table Remark    | written: Str | is_stray: Bool {
  empty         | ""           | false
  word          | "x"          | false
  quoted_comma  | `"x,y"`      | false
  doubled_quote | `"2"" disk"` | false
  quoted_ditto  | `""""`       | false
  ditto         | `"`          | true
  unclosed      | `"x""`       | true
  lf            | "\"x\ny\""   | true
  cr_lf         | "\"\r\n\""   | true
  cr            | "\"x\ry\""   | true
}

// The first remark is a heading. A stray quote's row is named, whatever the later rows hold.
test "each line is a row, or the first that isn't is named" (remarks: [Remark; 4], is_crlf: Bool) {
  ending = if is_crlf { "\r\n" } else { "\n" }
  is_remark_first = each(false, true)
  var text = ""
  for at, remark in remarks {
    cells = if at == 0 { "name,count" } else { "r{at},{at}" }
    text.add(if is_remark_first { "{remark.written},{cells}" } else { "{cells},{remark.written}" })
    text.add(ending + ending)
  }

  if remarks.find_where(remark => remark.is_stray) is some(at) {
    expect problem_in(text) == "{2 * at + 1}: {stray_quote}"
  } else {
    expect pairs_in(text) == ["r1=1", "r2=2", "r3=3"]
  }
}

test "a line break is refused where trimming or a blank row would hide it" {
  expect problem_in("\u{feff}\n\nname,\"count\n\"\na,1\n") == "3: {stray_quote}"
  expect problem_in("name,count\n{each("\"a\n\",1", "a,\"\n1\"", "\"\n\",")}\n")
    == "2: {stray_quote}"
}

test "a problem above a stray quote is still the one that is reported" {
  expect problem_in("name,count\na,13\nb,\"\nc,\"\n") == "2: unlucky"
  expect problem_in("name,count\na\",1\nb,\"\nc,\"\n") == "2: an unquoted cell contains a quote"
}
