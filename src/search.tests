import server/scenarios { run_command }
import ./helpers { files_of }
import ./inventory
import ./main { planned, three_sizes, with_fleet }

// Each move is given as its step, its guest, where it goes and the count after it. The size has
// 8 cores, 8 MiB and 1 GiB.
pub fn moves_for(
  hosts: [Str],
  guests: [Str],
  want: Int? = none,
  max_moves: Positive? = none,
) -> List<Text> {
  fleet = inventory.parse_fleet(files_of(hosts, guests, extra: "pinned"), :with_guests)
  find_plan(fleet, fleet.sizes[0], want, max_moves).plan.moves
    .map(move => { "{move.step} {move.row.guest} {move.to} {move.machines}" })
}

expect moves_for([], []).is_empty()

test "guests are tried by cores, then memory, then file order" {
  guests = ["w,a,0,1,1,0,", "x,a,0,1,2,0,", "y,a,0,1,1,0,", "z,a,0,2,1,0,"]
  expect moves_for(["a,east,8,8,8,0", "b,east,7,7,7,0"], guests)
    == ["1 z b 0", "1 x b 0", "1 w b 0", "1 y b 1"]
}

test "a move that isn't needed is undone, and the others keep their hosts" {
  // x took b's room, so y went to c. It stays there, though b is tighter.
  hosts = ["a,east,8+7,8+7,8,0", "b,east,3,7,7,0", "c,east,5,7,7,0"]
  expect moves_for(hosts, ["x,a,1,3,1,0,", "y,a,0,2,1,0,"]) == ["1 y c 1"]
}

test "a host may gain again, with a guest whose move was undone" {
  hosts = ["a,east,8+8,8+8,8,0", "b,east,7,7,7,0"]
  guests = ["x,a,1,3,1,0,", "y,a,0,2,1,0,", "z,a,1,1,1,0,"]
  expect moves_for(hosts, guests) == ["1 y b 1", "2 x b 1", "2 z b 2"]
  expect moves_for(hosts, guests, want: 1) == ["1 y b 1"]
}

test "a step that fails gives its room back, and its host can still take guests" {
  hosts = ["a,east,9,9,8,0", "b,east,8,8,8,0", "c,east,1,7,7,0"]
  guests = ["stays,a,0,2,1,0,yes", "w,a,0,1,1,0,", "x,b,0,3,1,0,", "y,b,0,1,1,0,"]
  expect moves_for(hosts, guests) == ["1 x a 0", "1 y c 1"]
}

test "a full host is emptied too, and one move may gain several machines" {
  hosts = ["a,east,16,16,8,0", "b,east,16,7,7,0"]
  expect moves_for(hosts, ["x,a,0,16,1,0,"], want: 1) == ["1 x b 2"]
}

test "the most stranded host is first, and ties go cluster by cluster" {
  hosts = [
    "w0,west,7,7,7,0", "e1,east,8,8,8,0", "e2,east,8,8,8,0", "w1,west,8,8,8,0", "e0,east,3,7,7,0",
  ]

  guests = ["x,e1,0,2,1,0,", "y,e2,0,1,1,0,", "z,w1,0,2,1,0,"]
  expect moves_for(hosts, guests) == ["1 y e0 1", "2 z w0 2", "3 x e0 3"]
}

test "a guest that needn't move stays where it is" with scenarios {
  hosts = ["a,east,8+8,32768+32768,1000,0", "b,east,8+8,32768+32768,1000,0"]
  guests = ["a1,a,0,2,8192,20,", "a2,a,1,6,24576,20,", "b1,b,0,4,16384,20,", "b2,b,1,5,20480,20,"]
  with_fleet(files_of(hosts, guests, sizes: three_sizes, extra: "pinned"), () => {
    expect run_command("moves fleet --size big --csv") == planned(["1,a1,2,8192,east,a,b,1,1"])
  })
}

test "several guests that needn't move stay where they are" with scenarios {
  hosts = ["a,east,8+8,32768+32768,1000,0", "b,east,8,32768,1000,0", "c,east,8,32768,1000,0"]
  guests = [
    "y,a,0,2,8192,20,", "x,a,0,3,12288,20,", "p,a,1,4,16384,20,", "q,a,1,1,4096,20,",
    "r,a,1,1,4096,20,", "b1,b,0,4,16384,20,", "c1,c,0,3,12288,20,",
  ]

  with_fleet(files_of(hosts, guests, sizes: three_sizes, extra: "pinned"), () => {
    expect run_command("moves fleet --size big --csv")
      == planned(["1,x,3,12288,east,a,c,0,0", "1,y,2,8192,east,a,c,0,1"])
  })
}

test "a guest passes over every host that can't take it" with scenarios {
  hosts = [
    "a,east,8,32768,1000,0",
    "marked,east,2,32768,1000,0",
    "far,west,2,32768,1000,0",
    "kept,east,3,32768,1000,34",
    "split,east,3+1,4096+32768,1000,0",
    "nodisk,east,4,32768,19,0",
    "sells,east,9,65536,1000,0",
    "ok,east,5+5,32768+32768,1000,0",
  ]

  fleet = files_of(hosts, ["g,a,0,2,8192,20,"], ["marked,fan"], three_sizes, extra: "pinned")
  with_fleet(fleet, () => {
    expect run_command("moves fleet --size big --csv") == planned(["1,g,2,8192,east,a,ok,0,2"])
  })
}

test "a host that is short of its reserve of disk takes only a guest that uses none"
    with scenarios {
  fleet = files_of(
    hosts: ["a,east,8,8192,100,0", "b,east,8,8192,100,25", "c,east,7,8192,100,0"],
    guests: ["x,a,0,2,1024,1,", "y,a,0,1,1024,0,no", "p,b,0,4,1024,90,yes"],
    sizes: ["big,1,8,8192,10"],
    extra: "pinned",
  )

  with_fleet(fleet, () => {
    expect run_command("moves fleet --size big --csv")
      == planned(["1,x,2,1024,east,a,c,0,0", "1,y,1,1024,east,a,b,0,1"])
  })
}

test "a guest's new cell has a socket for each part" with scenarios {
  hosts = ["a,east,12+12,49152+49152,1000,0", "b,east,7+3+6,32768+32768+32768,1000,0"]
  guests = [
    "gpu,a,0,4,16384,50,yes", "twice,a,1+1,2+3,8192+12288,50,no", "span,a,1+0,5+1,20480+4096,50,",
  ]

  with_fleet(files_of(hosts, guests, sizes: three_sizes, extra: "pinned"), () => {
    expect run_command("moves fleet --size wide --csv")
      == planned(["1,span,6,24576,east,a,b,2+1,0", "1,twice,5,20480,east,a,b,0+0,1"])
  })
}
