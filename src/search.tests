import ./helpers { files_of }

// Each move is given as its step, its guest, where it goes and the count after it. The size has
// 8 cores, 8 MiB and 1 GiB.
fn moves_for(
  hosts: [Str],
  guests: [Str],
  want: Int? = none,
  max_moves: Positive? = none,
) -> List<Text> {
  fleet = inventory.parse_fleet(files_of(hosts, guests, extra: "pinned"), :with_guests)
  find_plan(fleet, fleet.sizes[0], want, max_moves).moves
    .map(move => { "{move.step} {move.guest.guest} {move.to} {move.machines}" })
}

expect moves_for([], []).is_empty()

test "guests are tried by cores, then memory, then file order" {
  guests = ["w,a,0,1,1,0,", "x,a,0,1,2,0,", "y,a,0,1,1,0,", "z,a,0,2,1,0,"]
  expect moves_for(["a,east,8,8,8,0", "b,east,7,7,7,0"], guests)
    == ["1 z b 0", "1 x b 0", "1 w b 0", "1 y b 1"]
}

test "a move that isn't needed is undone, and the others keep their hosts" {
  // x took b's room, so y went to c. It stays there, though b is tighter.
  hosts = ["a,east,8+7,8+7,8,0", "b,east,3,7,7,0", "c,east,5,7,7,0"]
  expect moves_for(hosts, ["x,a,1,3,1,0,", "y,a,0,2,1,0,"]) == ["1 y c 1"]
}

test "a host may gain again, with a guest whose move was undone" {
  hosts = ["a,east,8+8,8+8,8,0", "b,east,7,7,7,0"]
  guests = ["x,a,1,3,1,0,", "y,a,0,2,1,0,", "z,a,1,1,1,0,"]
  expect moves_for(hosts, guests) == ["1 y b 1", "2 x b 1", "2 z b 2"]
  expect moves_for(hosts, guests, want: 1) == ["1 y b 1"]
}

test "a step that fails gives its room back, and its host can still take guests" {
  hosts = ["a,east,9,9,8,0", "b,east,8,8,8,0", "c,east,1,7,7,0"]
  guests = ["stays,a,0,2,1,0,yes", "w,a,0,1,1,0,", "x,b,0,3,1,0,", "y,b,0,1,1,0,"]
  expect moves_for(hosts, guests) == ["1 x a 0", "1 y c 1"]
}

test "a full host is emptied too, and one move may gain several machines" {
  hosts = ["a,east,16,16,8,0", "b,east,16,7,7,0"]
  expect moves_for(hosts, ["x,a,0,16,1,0,"], want: 1) == ["1 x b 2"]
}

test "the most stranded host is first, and ties go cluster by cluster" {
  hosts = [
    "w0,west,7,7,7,0", "e1,east,8,8,8,0", "e2,east,8,8,8,0", "w1,west,8,8,8,0", "e0,east,3,7,7,0",
  ]

  guests = ["x,e1,0,2,1,0,", "y,e2,0,1,1,0,", "z,w1,0,2,1,0,"]
  expect moves_for(hosts, guests) == ["1 y e0 1", "2 z w0 2", "3 x e0 3"]
}

test "a limit ends the plan before a step that doesn't fit, though a later one would" {
  hosts = ["a,east,8,8,8,0", "b,east,8,8,8,0", "c,east,4,7,7,0"]
  guests = ["x,a,0,1,1,0,", "y,a,0,1,1,0,", "z,b,0,2,1,0,"]
  expect moves_for(hosts, guests, max_moves: 1).is_empty()
  expect moves_for(hosts, guests, max_moves: 2) == ["1 x c 0", "1 y c 1"]
  expect moves_for(hosts, guests, max_moves: each(3, 4)) == ["1 x c 0", "1 y c 1", "2 z c 2"]
}
