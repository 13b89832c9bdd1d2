import ./helpers { files_of }
import ./inventory

// Says where a guest of the host "own" would go. The size has 8 cores, 8 MiB and 1 GiB.
fn destination(guest: Str, others: [Str]) -> Text {
  rows = ["own,east,7+7+7,9+9+9,9,0"] + others.map(other => "{other.replace(":", ",east,")}")
  fleet = inventory.parse_fleet(files_of(rows.map(row => row[..]), ["g,own,{guest}"]), :with_guests)
  size = fleet.sizes[0]
  cluster = fleet.clusters[0].hosts.map(host => Vacancy(host, size))
  found = choose(cluster, 0, fleet.guests[0].row, size) else return "nowhere"
  "{cluster[found.host_at].host.name} {found.socket}"
}

test "a guest goes to the first other host with the fewest free cores" {
  expect destination("0,2,2,2", ["a:5,9,9,0", "b:2+2,9+9,9,0", "c:4,9,9,0", "d:1,9,9,0"]) == "b 0"
  expect destination("0,2,2,2", []) == "nowhere"
}

test "a group takes the lowest of the tightest sockets that hold it" {
  expect destination("0,2,2,2", ["a:5+1+2+3+3,9+9+1+9+9,9,0"]) == "a 3"
}

test "parts that share a socket stay together, and the others stay apart" {
  expect destination("2+0+2,1+1+2,1+1+1,2", ["a:7+4+2,9+9+9,9,0"]) == "a 1+2+1"
  expect destination("0+1,1+1,1+1,2", ["a:7,9,9,0"]) == "nowhere"
  expect destination("1+1,2+2,1+1,2", ["a:3+3,9+9,9,0"]) == "nowhere"
}

test "groups choose in listed order, even if another order would fit" {
  expect destination("1+0,1+1,1+5,2", ["a:2+3,5+1,9,0"]) == "nowhere"
  expect destination("1+0,1+1,5+1,2", ["a:2+3,5+1,9,0"]) == "a 0+1"
}

test "a host keeps its reserve of what the guest uses" {
  expect destination("0,2,2,2", ["a:4,4,4,50"]) == "a 0"
  expect destination(each("0,3,2,2", "0,2,3,2", "0,2,2,3"), ["a:4,4,4,50"]) == "nowhere"
}

test "a host keeps its machines" {
  expect destination("0,2,2,2", ["a:10,10,3,0"]) == "a 0"
  expect destination("0,2,2,2", [each("a:9,10,3,0", "a:10,9,3,0", "a:10,10,2,0")]) == "nowhere"

  // Only the tightest socket is tried, though the other would have cost nothing.
  expect destination("0,2,2,2", ["a:8+10,10+10,9,0"]) == "nowhere"
}
