import ./names { Name }

data Pair { name: Name, count: u8 }

Pair is csv.Csv

fn pairs_in(text: Str) -> List<Text> {
  var seen = List<Text>(), pairs = open_rows<Pair>("f.csv", text)
  while pairs.next() is some(pair) {
    if pair.count == 13 { fail pairs.locate(BadRow { message: "unlucky" }) }
    seen.push("{pair.name}={pair.count}")
  }

  seen
}

fn problem_in(text: Str) -> Text {
  _ = pairs_in(text) catch e { return "{e.line else 0}: {e.message}" }
  "accepted"
}

expect pairs_in("name,count\n").is_empty()
expect pairs_in("\u{feff}count, rack, name\r\n1, r7, a\r\n\r\n,,\r\n2,,\"b,c\"") == ["a=1", "b,c=2"]

expect problem_in("") == `0: the header has no column "name"`
expect problem_in("name,cuont\n") == `0: the header has no column "count"`
expect problem_in("name,count\na,1\n\nb,13\n") == "4: unlucky"
expect problem_in("name,count\n ,1\n") == "2: name: can't be blank"
expect problem_in("name,count\na,-1\n") == "2: count: must be from 0 to 255"
expect problem_in("name,count\na,\n") == "2: count: is empty, but must be a whole number"
expect problem_in("name,count\na\n") == "2: a row has a different number of cells than the header"
expect problem_in("name,count\n\"a,1\n") == "2: a quote isn't closed"
expect problem_in("name,count, name\n") == "1: two columns have the same name"
