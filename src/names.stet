// The name of a host, cluster, guest or size.
import unicode

// A name has just one spelling, so that what can't be seen in it never makes it another name.
pub type Name = distinct Text where not it.is_empty() and it == plain_spelling(it)

pub Name is Shown {
  fn text(self) -> Text { Text(self) }
}

pub Name is FromText {
  misfit = "can't be blank"

  fn read(text: Str) -> Name? { Name.of(plain_spelling(text)) }
}

// Drops invisible characters and the spaces at either end, makes non-ASCII spaces ordinary, and
// joins accents to their letters.
pub fn plain_spelling(text: Str) -> Text {
  if text.is_ascii() { return unicode.trim(text) }  // Most names need no more.

  var visible = ""
  for letter in text.chars {
    if unicode.is_default_ignorable(letter) { continue }
    visible.push_char(if letter.is_space() and Int(letter) > 127 { ' ' } else { letter })
  }

  unicode.nfc(unicode.trim(visible))
}
