// Two small models that the tests of local layouts share.

import cellpack { Fluids, Layout, Mesh }
import ../black_oil

pub const defaults: List<F64> = [200.0, 0.05, 0.01, 80.0, 0.0]

pub fn row(fluids: [Fluids] = [:water, :oil, :oil, :rock]) -> Layout {
  Layout.new(Mesh.box(4, 1, 1), [0, 0, 1, 1], 2, black_oil.schema(), fluids)
}

// Each of its three partitions touches both of the others.
pub fn block(fluids: [Fluids] = [:water, :water, :water, :water, :water, :water]) -> Layout {
  Layout.new(Mesh.box(3, 2, 1), [2, 0, 0, 2, 1, 1], 3, black_oil.schema(), fluids)
}

// Partition 1 owns only rock, and partition 2 owns nothing.
pub fn pair() -> Layout {
  Layout.new(Mesh.box(2, 1, 1), [0, 1], 3, black_oil.schema(), [:water, :rock])
}
