// A size of virtual machine that is on sale.
import ./hosts { Amount }
import ./names { Name }
import ./spread { Span }

pub type Positive = Int where 1 <= it <= 4_294_967_295

// A machine takes an equal part of its cores and memory from each of `sockets` different sockets.
pub data MachineSize { name: Name, cores: Positive, memory: Positive, disk: Amount, sockets: Span }
  where splits_evenly(cores, sockets), splits_evenly(memory, sockets)

pub fn splits_evenly(amount: Positive, sockets: Span) -> Bool {
  amount >= sockets and amount % sockets == 0
}

pub fn MachineSize.cores_per_socket(self) -> Positive {
  claim result * @sockets == @cores

  @cores / @sockets
}

pub fn MachineSize.memory_per_socket(self) -> Positive {
  claim result * @sockets == @memory

  @memory / @sockets
}
