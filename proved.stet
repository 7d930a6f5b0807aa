// A generic function is only proved for the types that the package gives it. These calls have the
// claims about a vector proved for F64, and also for u64, which can tell NaNs apart.

import ./cellpack { Layout, Problem, Remap }

pub fn move_floats(layout: Layout, remap: Remap, edit values: List<F64>, defaults: [F64])
    fails Problem {
  move_values(layout, remap, edit values, defaults)
}

pub fn move_bits(layout: Layout, remap: Remap, edit values: List<u64>, defaults: [u64])
    fails Problem {
  move_values(layout, remap, edit values, defaults)
}

fn move_values<T: Plain>(layout: Layout, remap: Remap, edit values: List<T>, defaults: [T])
    fails Problem {
  remap.apply_into(copy values, edit values, defaults)
  remap.apply(edit values, defaults)
  layout.refresh_copies(edit values)
}
