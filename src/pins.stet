// The column of guests.csv that says which guests must never move. Only a plan reads it.
import unicode
import ./names { plain_spelling }
import ./rows { BadRow }

pub const column = "pinned"

// A heading such as `Pinned` would otherwise be an extra column, and its guests could move.
pub fn check_headings(headings: [Text]) {
  for at, heading in headings {
    if heading != column and unicode.fold_simple(plain_spelling(heading)) == column {
      rule = "the heading must be \"{column}\", in lower case and with no hidden characters"
      fail BadRow { message: "column {at + 1}: {rule}" }
    }
  }
}

pub fn is_pinned(cell: Str) -> Bool {
  match cell {
    "yes" => true
    "no" | "" => false
    else => fail BadRow { message: "{column}: must be yes, no or empty" }
  }
}
