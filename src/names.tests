expect Name.read(each("", " ", "\u{a0}", "\u{ad}", "\u{200e} \u{feff}")) is none
expect Name.read("\u{feff} rack\u{a0}e\u{301}\u{200b}\t") == Name.of("rack é")

expect Name.of(each("east ", "east\u{a0}", "e\u{301}")) is none

test "an invisible character changes no name" (before: Text, after: Text) {
  expect Name.read("{before}\u{200b}{after}") == Name.read(before + after)
}

test "a tab is kept whether or not the name is ASCII" {
  expect Name.read(each("a\tb", "a\tb\u{200b}")) == Name.of("a\tb")
}

test "a name with a letter in it is never refused" (before: Text, after: Text) {
  expect Name.read("{before}x{after}") is not none
}
