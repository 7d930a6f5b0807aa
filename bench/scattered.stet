// Times changes that are scattered at random through a cube of 64 partitions, and checks every
// value after each remap. Its one argument is the number of cells along a side.

import cellpack { Fluids, Layout, Mesh }
import random
import ../black_oil
import ./times { Times }

const blocks_per_side = 4
const defaults: List<F64> = [-1.0, -2.0, -3.0, -4.0, -5.0]

data WrongValue { partition: Int, cell: Int, unknown: Int }
data ValuesLeftOver { count: Int }

fn main() -> u8 {
  if Env.args() is [argument] and argument.to_int() is some(side) and side > 0 {
    run(side)
    return 0
  }

  Log.line("usage: scattered CELLS_PER_SIDE")
  2
}

pub fn run(side: Size) {
  var rng = random.new(1), setup = Times.new()
  mesh = setup.measure("Mesh.box", () => Mesh.box(side, side, side))
  owners = List.filled_by(mesh.cell_count, cell => block_of(cell, side))
  var fluids = List.filled_by(mesh.cell_count, _ => Fluids.all[rng.below(8)])
  var layout = setup.measure(
    "Layout.new",
    () => Layout.new(mesh, owners, u32(blocks_per_side.pow(3)), black_oil.schema(), fluids),
  )
  setup.print()
  Console.print("{layout.cell_count().with_commas()} cells, {layout.size().with_commas()} values")

  var values = List.filled(layout.size(), 0.0)
  for one_in in [10_000, 100, 1] {
    Console.print("\nNew fluids in 1 of every {one_in.with_commas()} cells")
    var times = Times.new()
    times.measure("offset, for all", () => label_owned(layout, edit values))
    times.measure("refresh_copies", () => layout.refresh_copies(edit values))

    before = copy fluids
    for edit each in fluids {
      if rng.below(one_in) == 0 { each = Fluids.all[rng.below(8)] }
    }

    remap = times.measure("update", () => layout.update(fluids))
    var target = List.filled(remap.new_size, 0.5)
    times.measure("apply_into", () => remap.apply_into(values, edit target, defaults))
    times.measure("apply", () => remap.apply(edit values, defaults))
    exchanges = times.measure("exchanges", () => layout.exchanges())
    times.print()
    Console.print("{remap.runs.size} runs, {remap.fills.size} fills, {exchanges.size} exchanges")
    check_values(layout, before, values)
    check_values(layout, before, target)
  }
}

fn block_of(cell: Int, side: Size) -> u32 {
  var block = 0
  for coordinate in [cell / side / side, cell / side % side, cell % side] {
    block = block * blocks_per_side + coordinate * blocks_per_side / side
  }

  u32(block)
}

// A value that no other unknown has.
fn label(cell: Int, unknown: Int) -> F64 { F64(cell * black_oil.unknown_count + unknown) }

fn label_owned(layout: Layout, edit values: [F64]) {
  for cell in 0..layout.cell_count() {
    for unknown in 0..black_oil.unknown_count {
      if layout.offset(cell, unknown) is some(at) { values[at] = label(cell, unknown) }
    }
  }
}

// Walks the vector from end to end, without using the layout's offsets.
fn check_values(layout: Layout, before: [Fluids], values: [F64]) {
  var at = 0
  for partition in 0..layout.partition_count() {
    for cell in layout.interior_cells(partition)
        + layout.boundary_cells(partition)
        + layout.copied_cells(partition) {
      for unknown in layout.schema.unknowns(layout.fluids[cell]) {
        survived = layout.schema.unknowns(before[cell]).has(unknown)
        expected = if survived { label(cell, unknown) } else { defaults[unknown] }
        if values[at].bits() != expected.bits() { fail WrongValue { partition, cell, unknown } }
        at += 1
      }
    }
  }

  if at != values.size { fail ValuesLeftOver { count: values.size - at } }
}
