// What it means for a fleet to be the one that the files list, for the claims. Like rules.stet,
// this shares no function with the code that it judges.
import ./inventory { SizeRow }
import ./sizes { MachineSize }

// There is a size for each row, in order, and no two have the same name.
pub spec fn are_listed_sizes(on_sale: [MachineSize], rows: [SizeRow]) -> Bool {
  on_sale.size == rows.size
    and on_sale.all_distinct(size => size.name)
    and every at in 0..rows.size { is_listed_size(on_sale[at], rows[at]) }
}

spec fn is_listed_size(size: MachineSize, row: SizeRow) -> Bool {
  size.name == row.size
    and size.sockets == row.sockets
    and size.cores == row.cores
    and size.memory == row.memory_mib
    and size.disk == row.disk_gib
}
