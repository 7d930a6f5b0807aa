// A row of cells that water has just reached, for host.c to move its own doubles through.

import cellpack { Fluids, Layout, Mesh, Problem, Remap }
import ../../black_oil

pub type Row { before: Layout, after: Layout, remap: Remap }

// The owners take turns, so nearly every cell has two copies.
export fn Row.new(cell_count: Size) -> Row fails Problem {
  owners = List.filled_by(cell_count, cell => u32(cell % 8))
  oil = List.filled(cell_count, Fluids.oil)
  before = Layout.new(Mesh.box(cell_count, 1, 1), owners, 8, black_oil.schema(), oil)
  var after = copy before
  remap =
    after.update(List.filled_by(cell_count, cell => Fluids.present(true, false, cell % 97 == 0)))
  Row { before, after, remap }
}

export fn Row.old_size(self) -> Size { @before.size() }

export fn Row.new_size(self) -> Size { @after.size() }

export fn Row.unknown_at(self, at: Int) -> Int { @after.entry_at(at).unknown }

// Where a value was before the update, if it isn't new.
export fn Row.source_of(self, at: Int) -> Int? {
  entry = @after.entry_at(at)
  @before.offset_in(entry.partition, entry.cell, entry.unknown)
}

export fn Row.original_of(self, at: Int) -> Int {
  entry = @after.entry_at(at)
  @after.offset(entry.cell, entry.unknown) else panic("an owner has all of a cell's unknowns")
}

export fn Row.apply(self, edit values: List<F64>, defaults: [F64]) fails Problem {
  @remap.apply(edit values, defaults)
}

export fn Row.apply_into(self, source: [F64], edit target: [F64], defaults: [F64]) fails Problem {
  @remap.apply_into(source, edit target, defaults)
}

export fn Row.refresh_copies(self, edit values: [F64]) fails Problem {
  @after.refresh_copies(edit values)
}
