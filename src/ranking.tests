import ./helpers { host_of, size_of }

fn order_for(size: MachineSize) -> Text {
  clusters = [
    Cluster { name: "scraps", hosts: List.filled(10, host_of([(15, 99)])) },
    Cluster { name: "twin", hosts: [host_of([(16, 99)])] },
    Cluster { name: "roomy", hosts: [host_of([(32, 99)])] },
    Cluster { name: "other twin", hosts: [host_of([(16, 99)])] },
  ]

  rank(clusters, size).map(standing => Text(standing.cluster)).join(", ")
}

// The cluster with the most free cores leads for a small size, and comes last for a large one.
expect order_for(size_of(1, 1)) == "scraps, roomy, other twin, twin"
expect order_for(size_of(16, 1)) == "roomy, other twin, twin, scraps"
