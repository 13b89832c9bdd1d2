import ./helpers { control_spaces, unseen_controls }

expect Name.read(each("", " ", "\u{a0}", "\u{ad}", "\u{200e} \u{feff}")) is none
expect Name.read("\u{feff} rack\u{a0}e\u{301}\u{200b}\t") == Name.of("rack é")

expect Name.of(each("east ", "east\u{a0}", "e\u{301}")) is none

test "an invisible character changes no name" (before: Text, after: Text) {
  expect Name.read("{before}\u{200b}{after}") == Name.read(before + after)
}

test "a control character is a space or nothing, wherever it is" (before: Text, after: Text) {
  for space in control_spaces {
    expect Name.read("{before}{space}{after}") == Name.read("{before} {after}")
  }

  for control in unseen_controls {
    expect Name.read("{before}{control}{after}") == Name.read(before + after)
  }
}

expect unseen_controls.size + control_spaces.size == 65
expect plain_spelling("\u{0} e\u{7f}\u{301}\t~\u{a1} \u{9f}") == "é ~\u{a1}"

test "a name with a letter in it is never refused" (before: Text, after: Text) {
  expect Name.read("{before}x{after}") is not none
}
