// A claim can't say that a call allocates only a little, so these tests measure the whole calls.

import cellpack { Fluids, Layout, Mesh, Schema }
import random
import sim
import ./model { random_world }

// The bytes that `apply_into` and `refresh_copies` allocate after an update.
fn bytes_after(take layout: Layout, fluids: [Fluids]) -> (Int, Int) {
  remap = layout.update(fluids)
  source = List.filled(remap.old_size, 1.0)
  defaults = List.filled(layout.schema.unknown_count, 2.0)
  var target = List.filled(remap.new_size, 0.0)
  (
    sim.bytes_allocated(() => remap.apply_into(source, edit target, defaults)),
    sim.bytes_allocated(() => layout.refresh_copies(edit target)),
  )
}

// The same for a row of cells whose owners take turns, so that nearly every cell has two copies.
fn bytes_for_row(cell_count: Size, partition_count: u32, width: u32) -> (Int, Int) {
  owners = List.filled_by(cell_count, cell => u32(cell % partition_count))
  schema = Schema.new(width + 1, (fluids, unknown) => fluids.has_oil or unknown < width)
  water = List.filled(cell_count, Fluids.water)
  layout = Layout.new(Mesh.box(cell_count, 1, 1), owners, partition_count, schema, water)
  bytes_after(
    layout,
    List.filled_by(cell_count, cell => Fluids.present(cell % 9 == 0, false, true)),
  )
}

test "a small model is remapped and refreshed without allocating" (seed: u32) {
  var rng = random.new(seed), world = random_world(edit rng)
  layout = world.layout()
  world.stir(edit rng)
  expect bytes_after(layout, world.fluids) == (0, 0)
}

test "so is one that's just too small to share" { expect bytes_for_row(8192, 8, 5) == (0, 0) }

test "sharing the work allocates no more for more cells, partitions or unknowns" {
  (remapping, refreshing) = bytes_for_row(8200, 8, 6)
  expect remapping == 0 and refreshing < 1000
  expect bytes_for_row(130_000, 8, 6) == (remapping, refreshing)
  expect bytes_for_row(8200, 8200, 6) == (remapping, refreshing)
  expect bytes_for_row(8200, 8, 100) == (remapping, refreshing)
}
