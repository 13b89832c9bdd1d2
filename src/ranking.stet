// Ranks clusters by what they can sell of one size.
import ./fleet { Cluster }
import ./names { Name }
import ./room { Room }
import ./sizes { MachineSize }

pub data Standing { cluster: Name, room: Room }

// The cluster with the most to sell comes first, and ties go by name.
pub fn rank(clusters: [Cluster], size: MachineSize) -> List<Standing> {
  claim result.size == clusters.size
  claim every cluster in clusters {
    any standing in result {
      standing.cluster == cluster.name and standing.room.is_total_of(cluster.hosts, size)
    }
  }

  claim every at in 1..result.size { result[at - 1].room.sellable >= result[at].room.sellable }
  claim every at in 1..result.size {
    if result[at - 1].room.sellable == result[at].room.sellable {
      result[at - 1].cluster <= result[at].cluster
    }
  }

  var standings = clusters.map(cluster => Standing {
    cluster: cluster.name,
    room: room.on_hosts(cluster.hosts, size),
  })

  standings.sort_by(standing => (-standing.room.sellable, standing.cluster))
  standings
}
