// A fleet, and picking one of its sizes or clusters.
import ./hosts { Host }
import ./names { Name }
import ./records { GuestRow }
import ./sizes { MachineSize }

pub data Cluster { name: Name, hosts: List<Host> }

// A host that is kept apart from its cluster, such as in a map of hosts by name.
pub data Member { cluster: Name, host: Host }

pub data Guest { row: GuestRow, is_pinned: Bool }

// Everything is in the order in which the files first name it.
pub data Fleet { clusters: List<Cluster>, sizes: List<MachineSize>, guests: List<Guest> }

// `kind` is what was asked for, such as "size".
pub data UnknownName { kind: Text, name: Name, choices: List<Name> }

pub fn UnknownName.describe(self) -> Text {
  choices = @choices.map(choice => Text(choice)).join(", ")
  "there's no {@kind} \"{@name}\" (the choices are: {choices})"
}

pub fn Fleet.size_named(self, name: Name) -> MachineSize {
  @sizes.first_where(size => size.name == name)
    else fail UnknownName { kind: "size", name, choices: @sizes.map(size => size.name) }
}

pub fn Fleet.keep_only(edit self, size: Name? = none, cluster: Name? = none) {
  if size is some(name) { @keep_only_size(name) }
  if cluster is some(name) { @keep_only_cluster(name) }
}

fn Fleet.keep_only_size(edit self, name: Name) {
  claim succeeds == (old @sizes).any(size => size.name == name)
  claim if succeeds { @sizes == (old @sizes).filter(size => size.name == name) }
  claim @clusters == old @clusters

  _ = @size_named(name)
  @sizes.retain(size => size.name == name)
}

fn Fleet.keep_only_cluster(edit self, name: Name) {
  claim succeeds == (old @clusters).any(cluster => cluster.name == name)
  claim if succeeds {
    @clusters == (old @clusters).filter(cluster => cluster.name == name)
  }

  claim @sizes == old @sizes, @guests == old @guests

  choices = @clusters.map(cluster => cluster.name)
  if not choices.has(name) { fail UnknownName { kind: "cluster", name, choices } }
  @clusters.retain(cluster => cluster.name == name)
}
