// The four input files, and the rows that they hold.
import csv
import ./hosts { Amount, Percent, Resource }
import ./names { Name }
import ./sizes { Positive }
import ./spread { Span }

// The text of each file.
pub data Files { hosts: Text, guests: Text, maintenance: Text, sizes: Text }

// A cell with a number for each socket, such as 32+32.
pub data PerSocket { amounts: List<Amount> }

pub PerSocket is Shown {
  fn text(self) -> Text { @amounts.map(amount => "{amount}").join("+") }
}

pub PerSocket is FromText {
  misfit = "must be whole numbers from 0 to 4294967295, joined by +"

  fn read(text: Str) -> PerSocket? {
    var amounts = List<Amount>()
    for digits in text.split('+') {
      amounts.push(try Amount.of(try digits.trim().parse_digits(10)))
    }

    PerSocket { amounts }
  }
}

pub data HostRow {
  host: Name,
  cluster: Name,
  cores: PerSocket,
  memory_mib: PerSocket,
  disk_gib: Amount,
  reserve_percent: Percent,
}

pub HostRow is csv.Csv

pub data GuestRow {
  guest: Name,
  host: Name,
  socket: PerSocket,
  cores: PerSocket,
  memory_mib: PerSocket,
  disk_gib: Amount,
}

pub GuestRow is csv.Csv

pub fn GuestRow.total(self, resource: Resource) -> Int {
  match resource {
    :cores => @cores.amounts.sum()
    :memory => @memory_mib.amounts.sum()
    :disk => @disk_gib
  }
}

pub data MarkRow { host: Name, reason: Text }

pub MarkRow is csv.Csv

pub data SizeRow {
  size: Name,
  sockets: Span,
  cores: Positive,
  memory_mib: Positive,
  disk_gib: Amount,
}

pub SizeRow is csv.Csv
