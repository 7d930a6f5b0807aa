// How a local layout relates to the whole one.

part of layout

// Whether a local layout was taken from this model, whatever updates either has had since.
pub spec fn Layout.is_source_of(self, local: LocalLayout) -> Bool {
  identical(local.schema, @schema) and local.subdomain.is_part_of(@partitioning.value)
}

// Whether its cells and copies also have the same fluids as they do here.
pub spec fn Layout.agrees_with(self, local: LocalLayout) -> Bool {
  @is_source_of(local)
    and every place, cell in local.subdomain.cells { @fluids.get(cell) == local.fluids[place] }
}

// A local layout's vector is exactly its partition's section, counted from 0.
pub proof fn is_its_section(whole: Layout, local: LocalLayout) {
  spec partition = local.partition()
  spec section = whole.section(partition)
  spec origin = section.interior.start

  require whole.agrees_with(local)

  claim local.size() == section.copies.end - origin
  claim local.section().boundary.start == section.boundary.start - origin
    and local.section().copies.start == section.copies.start - origin
  claim local.interior_cells() == whole.interior_cells(partition)
    and local.boundary_cells() == whole.boundary_cells(partition)
    and local.copied_cells() == whole.copied_cells(partition)
  claim every at in 0..local.size() {
    every entry: Entry {
      whole.holds(origin + at, entry)
        == (entry.partition == partition and local.holds(at, entry.cell, entry.unknown))
    }
  }

  places_match(whole, local)
}
