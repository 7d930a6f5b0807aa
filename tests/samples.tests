// The small black-oil models that the tests share, and their processes.

import cellpack { Fluids, Layout, Mesh }
import ../black_oil
import ./helpers { Process }

// Partition 0 owns the cells [0, 1] and copies 2. Partition 1 owns [3, 2] and copies 1.
pub fn row(fluids: [Fluids] = [:water, :oil, :oil, :rock]) -> Layout {
  Layout.new(Mesh.box(4, 1, 1), [0, 0, 1, 1], 2, black_oil.schema(), fluids)
}

// The row's two processes, whose copies are stale.
pub fn row_processes() -> (Process<F64>, Process<F64>) {
  split(row(), [10.0, 20.0, 21.0, 7.0, 8.0], [30.0, 31.0, 5.0, 6.0])
}

// The same row, but with water in cell 1 as well as oil.
pub fn wet_row() -> Layout { row([:water, :oil_water, :oil, :rock]) }

pub fn wet_row_processes() -> (Process<F64>, Process<F64>) {
  split(wet_row(), [10.0, 20.0, 0.3, 21.0, 7.0, 8.0], [30.0, 31.0, 4.0, 5.0, 6.0])
}

// The same two, with their copies up to date.
pub fn traded_row_processes() -> (Process<F64>, Process<F64>) {
  split(wet_row(), [10.0, 20.0, 0.3, 21.0, 30.0, 31.0], [30.0, 31.0, 20.0, 0.3, 21.0])
}

fn split(whole: Layout, left: [F64], right: [F64]) -> (Process<F64>, Process<F64>) {
  (
    Process { local: whole.local(0), values: left },
    Process { local: whole.local(1), values: right },
  )
}

// Each of its three partitions touches both of the others.
pub fn block(fluids: [Fluids] = [:water, :water, :water, :water, :water, :water]) -> Layout {
  Layout.new(Mesh.box(3, 2, 1), [2, 0, 0, 2, 1, 1], 3, black_oil.schema(), fluids)
}

// Partition 1 owns only rock, and partition 2 owns nothing.
pub fn pair() -> Layout {
  Layout.new(Mesh.box(2, 1, 1), [0, 1], 3, black_oil.schema(), [:water, :rock])
}

// A process in which an owned value is 100 times one more than its unknown, plus its cell. Every
// copy is 0.
pub fn process_of(whole: Layout, partition: Int) -> Process<Int> {
  local = whole.local(partition)
  values = List.filled_by(local.size(), at => {
    entry = local.entry_at(at)
    if local.section().owned().has(at) { 100 * (entry.unknown + 1) + entry.cell } else { 0 }
  })

  Process { local, values }
}
