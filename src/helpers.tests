import ./hosts { Amount, Host, Percent, Pool, Socket }
import ./inventory { Detail, parse_fleet }
import ./records { Files }
import ./sizes { MachineSize, Positive }
import ./spread { Span }

// Returns an empty host. Each socket is given as its cores and its memory.
pub fn host_of(sockets: [(Amount, Amount)], disk: Amount = 1000, reserve: Percent = 0) -> Host {
  Host {
    name: "host",
    sockets: sockets.map(((cores, memory)) => Socket { cores: Pool(cores), memory: Pool(memory) }),
    disk: Pool(disk),
    reserve_percent: reserve,
  }
}

pub fn size_of(
  cores: Positive,
  memory: Positive,
  disk: Amount = 0,
  sockets: Span = 1,
) -> MachineSize {
  MachineSize { name: "size", cores, memory, disk, sockets }
}

// Returns the four files of a fleet with these rows. `extra` has any further headings of
// guests.csv, such as "pinned".
pub fn files_of(
  hosts: [Str] = ["a,east,8+4,64+32,100,10"],
  guests: [Str] = [],
  marks: [Str] = [],
  sizes: [Str] = ["big,1,8,8,1"],
  extra: Str? = none,
) -> Files {
  more = if extra is some(headings) { ",{headings}" } else { "" }
  Files {
    hosts: file_of("host,cluster,cores,memory_mib,disk_gib,reserve_percent", hosts),
    guests: file_of("guest,host,socket,cores,memory_mib,disk_gib{more}", guests),
    maintenance: file_of("host,reason", marks),
    sizes: file_of("size,sockets,cores,memory_mib,disk_gib", sizes),
  }
}

pub fn file_of(header: Str, rows: [Str]) -> Text {
  "{header}\n" + rows.map(row => "{row}\n").join("")
}

pub fn problem_in(input: Files, detail: Detail = :hosts_only) -> Text {
  _ = parse_fleet(input, detail) catch e { return "{e.file}:{e.line else 0}: {e.message}" }
  "accepted"
}

pub type Few = Int where 0 <= it <= 9
pub type OneToThree = Int where 1 <= it <= 3

// A host and a size whose numbers are so small that each constraint often decides the answer.
pub data SmallHost {
  sockets: [SmallSocket; 3],
  socket_count: OneToThree,
  disk: SmallPool,
  reserve_tenths: Few,
  is_marked: Bool,
}

pub data SmallSocket { cores: SmallPool, memory: SmallPool }
pub data SmallPool { free: Few, used: Few }
pub data SmallSize { cores: OneToThree, memory: OneToThree, disk: Few, sockets: OneToThree }

fn SmallPool.pool(self) -> Pool {
  var pool = Pool(@free + @used)
  pool.occupy(@used, :cores) catch _ { panic("the total includes what's used") }
  pool
}

pub fn SmallHost.host(self) -> Host {
  Host {
    name: "host",
    sockets: @sockets[..@socket_count].map(each_socket => Socket {
      cores: each_socket.cores.pool(),
      memory: each_socket.memory.pool(),
    }),
    disk: @disk.pool(),
    reserve_percent: @reserve_tenths * 10,
    maintenance: if @is_marked { ["fan"] } else { [] },
  }
}

pub fn SmallSize.machine_size(self) -> MachineSize {
  size_of(@cores * @sockets, @memory * @sockets, @disk, @sockets)
}

// Every control character. Those that Unicode counts as white space are listed by hand.
pub const control_spaces: List<Text> = ["\t", "\n", "\u{b}", "\u{c}", "\r", "\u{85}"]

pub const unseen_controls: List<Text> = List
  .filled_by(0xa0, code => code)
  .filter(code => code <= 0x1f or code >= 0x7f)
  .map(code => "{Char(u8(code))}")
  .filter(control => not control_spaces.has(control))
