// Ranks clusters by what they can sell of one size.
import ./inventory { Cluster }
import ./room { Room }
import ./sizes { MachineSize }

pub data Standing { cluster: Str, room: Room }

// The cluster with the most to sell comes first, and ties go by name.
pub fn rank(clusters: [Cluster], size: MachineSize) -> List<Standing> {
  var standings = clusters.map(cluster => Standing {
    cluster: cluster.name,
    room: room.on_hosts(cluster.hosts, size),
  })

  standings.sort_by(standing => (-standing.room.sellable, standing.cluster))
  standings
}
