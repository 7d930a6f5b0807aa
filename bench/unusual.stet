// Times models that are unlike the simulation's, to show what tuning for that one costs elsewhere.
// Two builds should print the same checksums.

import cellpack { Fluids, Layout, Mesh, Schema }
import random
import ../black_oil
import ./times { Times }

fn main() {
  schema = black_oil.schema()
  run("27 cells, 20,000 times", 3, 20_000, 2, schema, cell => cell / 14)
  run("One partition", 100, 1, 1, schema, _ => 0)
  run("A partition for each cell", 50, 1, 125_000, schema, cell => cell)

  var rng = random.new(2)
  run("Owners at random", 100, 1, 64, schema, _ => rng.below(64))

  wide = Schema.new(300, (fluids, unknown) => (unknown / 7 + Int(fluids)) % 3 > 0)
  run("300 unknowns", 40, 1, 8, wide, cell => cell / 8000)
}

fn run(
  title: Str,
  side: Size,
  repeats: Int,
  partition_count: u32,
  schema: Schema,
  owner_of: fn(Int) -> Int,
) {
  var times = Times.new(), rng = random.new(1), checksum = 0
  mesh = Mesh.box(side, side, side)
  owners = List.filled_by(mesh.cell_count, cell => u32(owner_of(cell)))
  defaults = List.filled_by(schema.unknown_count, unknown => -unknown)
  var fluids = List.filled_by(mesh.cell_count, _ => Fluids.all[rng.below(8)])
  for _ in 0..repeats {
    var layout =
      times.measure("Layout.new", () => Layout.new(mesh, owners, partition_count, schema, fluids))
    var values = List.filled_by(layout.size(), at => at)
    for one_in in [10_000, 100, 1] {
      for edit each in fluids {
        if rng.below(one_in) == 0 { each = Fluids.all[rng.below(8)] }
      }

      remap = times.measure("update", () => layout.update(fluids))
      var spare = List.filled(remap.new_size, 1)
      times.measure("apply_into", () => remap.apply_into(values, edit spare, defaults))
      times.measure("apply", () => remap.apply(edit values, defaults))
      times.measure("refresh_copies", () => layout.refresh_copies(edit values))
      checksum += spare.sum() + times.measure("exchanges", () => layout.exchanges()).size
      checksum += times.measure("offset_in", () => sum_neighbors(mesh, owners, layout, values))
      checksum += times.measure("other lookups", () => sum_other_lookups(layout))
    }
  }

  Console.print("\n{title} (checksum {checksum})")
  times.print()
}

fn sum_neighbors(mesh: Mesh, owners: [u32], layout: Layout, values: [Int]) -> Int {
  var sum = 0
  for (a, b) in mesh.connections {
    if layout.offset_in(owners[a], b, 0) is some(at) { sum += values[at] }
  }

  sum
}

fn sum_other_lookups(layout: Layout) -> Int {
  var sum = 0
  for cell in 0..layout.cell_count() {
    record = layout.record_in(layout.owner(cell), cell) else panic("an owner has its cells")
    if record.size() > 0 { sum += layout.entry_at(record.end - 1).unknown }
  }

  sum
}
