// The name of a host, cluster, guest or size, and which spellings are the same name.
import unicode
import ./rows { BadRow }

// A name has just one spelling, so that what can't be seen in it never makes it another name.
pub type Name = distinct Text where not it.is_empty() and it == plain_spelling(it)

pub Name is Shown {
  fn text(self) -> Text { Text(self) }
}

pub Name is FromText {
  misfit = "can't be blank"

  fn read(text: Str) -> Name? { Name.of(plain_spelling(text)) }
}

// Drops invisible characters and the spaces at either end, makes every kind of space ordinary, and
// joins accents to their letters. A control character that isn't a space is invisible.
pub fn plain_spelling(text: Str) -> Text {
  if text.bytes.all(byte => byte is ' '..='~') { return text.trim() }  // Most names need no more.

  var visible = ""
  for letter in text.chars {
    if letter.is_space() {
      visible.push(' ')
    } else if not is_control(letter) and not unicode.is_default_ignorable(letter) {
      visible.push_char(letter)
    }
  }

  unicode.nfc(visible.trim())
}

fn is_control(letter: Char) -> Bool { letter is '\u{0}'..='\u{1f}' | '\u{7f}'..='\u{9f}' }

// The names of one kind, such as "host", each of which may be written in only one case.
pub type Spellings { kind: Text, by_folded: Map<List<u8>, Name> = Map() }

pub fn Spellings.new(kind: Str) -> Spellings { Spellings { kind } }

pub spec fn Spellings.has(self, name: Name) -> Bool {
  @by_folded.get(unicode.folded(Text(name))) == name
}

pub fn Spellings.add(edit self, name: Name) {
  claim if succeeds { @has(name) }
  claim every other: Name {
    if (old self).has(other) { @has(other) }
  }

  first = @by_folded.get_or_insert(unicode.fold_simple(Text(name)).bytes, name)
  if first != name {
    fail BadRow { message: "{@kind} \"{name}\" differs only in case from \"{first}\"" }
  }
}
