// Lemmas that tie positions in the vector to slots and links.

part of layout

proof fn labels_are_entries(remap: Remap, before: Layout, after: Layout) {
  spec change = Change {
    schema: before.schema,
    partitioning: before.partitioning.value,
    offsets: before.offsets,
    before: before.fluids,
    after: after.fluids,
  }

  require after.has_same_cells(before) and change.is_remap(remap, 0, before.partitioning.cells.size)

  claim is_remap_between(remap, before, after)

  prove every run in remap.runs {
    every to in run.to..run.to + run.size {
      joins(remap.runs, to - run.to + run.from, to)
        and before.labels()[to - run.to + run.from] == after.labels()[to]
    }
  }
}

proof fn follows_its_partitioning(layout: Layout, mesh: Mesh, owners: [u32]) {
  require owners.size == layout.fluids.size and layout.partitioning.follows(mesh, owners)
  claim layout.follows(mesh, owners)

  prove every partition, slots in layout.partitioning.sections {
    every cell in 0..owners.size {
      cells = layout.partitioning.cells
      layout.interior_cells(partition).has(u32(cell)) == is_among(cells, slots.interior, cell)
        and layout.boundary_cells(partition).has(u32(cell)) == is_among(cells, slots.boundary, cell)
        and layout.copied_cells(partition).has(u32(cell)) == is_among(cells, slots.copies, cell)
        and layout.owns(partition, cell)
          == (is_among(cells, slots.interior, cell) or is_among(cells, slots.boundary, cell))
        and layout.keeps(partition, cell)
          == (layout.owns(partition, cell) or is_among(cells, slots.copies, cell))
    }
  }
}

// A position is in a span of values just if its slot is in that span of slots.
proof fn is_in_its_spans(layout: Layout, partition: Int, at: Int) {
  spec slots = layout.partitioning.sections[partition]
  spec section = layout.offsets.sections[partition]
  spec slot = layout.labels()[at].record

  require 0 <= partition < layout.partitioning.sections.size and 0 <= at < layout.size()

  claim (section.interior.start <= at) == (slots.interior.start <= slot)
  claim (section.boundary.start <= at) == (slots.boundary.start <= slot)
  claim (section.copies.start <= at) == (slots.copies.start <= slot)
  claim (section.copies.end <= at) == (slots.copies.end <= slot)
}

proof fn run_ends_with_link(layout: Layout, number: Int) {
  spec link = layout.partitioning.links[number]
  spec run = layout.offsets.link_runs[number]

  require 0 <= number < layout.partitioning.links.size

  claim run.to + run.size == layout.starts()[link.to + link.size]

  keep_pace(layout.starts(), link.to, layout.starts(), link.from, link.size)
}

// A link's run takes an owner's value to a copy of the same cell and unknown.
proof fn link_pairs_up(layout: Layout, number: Int, to: Int) {
  spec link = layout.partitioning.links[number]
  spec run = layout.offsets.link_runs[number]
  spec label = layout.labels()[to]

  require 0 <= number < layout.partitioning.links.size and run.lands_on(to)

  claim to < layout.size() and link.to <= label.record < link.to + link.size
  claim layout.is_original(
    to - run.to + run.from,
    layout.partitioning.cells[label.record],
    label.unknown,
  )

  keep_pace(layout.starts(), link.to, layout.starts(), link.from, link.size)
}

proof fn kept_cells_are_brought(layout: Layout, partition: Int, cell: Int) {
  spec partitioning = layout.partitioning.value

  require 0 <= partition < partitioning.sections.size

  claim if layout.keeps(partition, cell) and not layout.owns(partition, cell) {
    any at in partitioning.link_bounds[partition]..partitioning.link_bounds[partition + 1] {
      0 <= partitioning.home(cell) - partitioning.links[at].from < partitioning.links[at].size
    }
  }

  section = layout.partitioning.sections[partition]
  if layout.partitioning.cells[section.interior.start..section.copies.end].find_where(
    each => each == cell
  ) is some(at) {
    is_owned_or_linked(layout.partitioning.value, partition, section.interior.start + at)
  }
}

proof fn link_brings_record(layout: Layout, partition: Int, number: Int, cell: Int) {
  spec link = layout.partitioning.links[number]
  spec run = layout.offsets.link_runs[number]
  spec home = layout.partitioning.home(cell)
  spec slot = home - link.from + link.to

  require 0 <= partition < layout.partitioning.sections.size and 0 <= cell < layout.fluids.size
  require layout.partitioning.link_bounds[partition]
    <= number
    < layout.partitioning.link_bounds[partition + 1]
  require 0 <= home - link.from < link.size

  claim layout.partitioning.sections[partition].has(slot)
    and layout.partitioning.cells[slot] == cell
  claim layout.starts()[slot] == layout.starts()[home] - run.from + run.to

  keep_pace(layout.starts(), link.to, layout.starts(), link.from, link.size)
}

// A partition's links take an outside value to its copy, if it has one, and to nowhere else.
proof fn copy_is_found(layout: Layout, from: Int, entry: Entry) {
  spec bounds = layout.partitioning.link_bounds
  spec runs = layout.offsets.link_runs

  require 0 <= entry.partition < layout.partitioning.sections.size
  require layout.is_original(from, entry.cell, entry.unknown)
    and not layout.owns(entry.partition, entry.cell)

  claim if layout.keeps(entry.partition, entry.cell) {
    any at in bounds[entry.partition]..bounds[entry.partition + 1] {
      0 <= from - runs[at].from < runs[at].size
    }
  } by {
    kept_cells_are_brought(layout, entry.partition, entry.cell)
  }

  claim every at in bounds[entry.partition]..bounds[entry.partition + 1] {
    if 0 <= from - runs[at].from < runs[at].size {
      layout.holds(from - runs[at].from + runs[at].to, entry)
    }
  } by {
    link_pairs_up(layout, at, from - runs[at].from + runs[at].to)
  }
}

proof fn runs_fill_the_copies(layout: Layout, receiver: Int) {
  spec first = layout.partitioning.link_bounds[receiver]
  spec end = layout.partitioning.link_bounds[receiver + 1]
  spec runs = layout.offsets.link_runs
  spec copies = layout.offsets.sections[receiver].copies

  require 0 <= receiver < layout.partition_count()

  claim copies.start == if first < end { runs[first].to } else { copies.end }
  claim every at in first..end {
    copies.start <= runs[at].to
      and runs[at].to + runs[at].size <= copies.end
      and runs[at].to + runs[at].size == if at + 1 < end { runs[at + 1].to } else { copies.end }
  } by {
    run_ends_with_link(layout, at)
  }

  claim every earlier in 0..receiver { layout.offsets.sections[earlier].copies.end <= copies.start }
}

proof fn links_are_independent(layout: Layout) {
  claim are_independent(layout.offsets.link_runs)

  (links, runs) = (layout.partitioning.links, layout.offsets.link_runs)
  prove every at, run in runs {
    run.to + run.size == layout.starts()[links[at].to + links[at].size]
  } by {
    run_ends_with_link(layout, at)
  }
}

proof fn is_linked_to_its_original(layout: Layout, at: Int, original: Int) {
  require layout.is_copy_of(at, original)
  claim joins(layout.offsets.link_runs, original, at)
    or (at == original and not is_landed_on(layout.offsets.link_runs, at))

  (slot, runs) = (layout.labels()[at].record, layout.offsets.link_runs)
  is_home_or_copy(layout.partitioning.value, slot)
  prove every number, link in layout.partitioning.links {
    runs[number].lands_on(at) == (link.to <= slot < link.to + link.size)
  } by {
    run_ends_with_link(layout, number)
  }

  number = layout.partitioning.first_link_past(slot)
  if number < runs.size and runs[number].lands_on(at) { link_pairs_up(layout, number, at) }
}

proof fn links_refresh_the_copies<T: Exact>(layout: Layout, before: [T], after: [T]) {
  require before.size == layout.size()
    and after.size == layout.size()
    and are_carried_out(layout.offsets.link_runs, before, after)
  claim layout.is_refreshed(before, after)

  prove every at, value in after {
    every original, wanted in before {
      if layout.is_copy_of(at, original) { identical(value, wanted) }
    }
  } by {
    is_linked_to_its_original(layout, at, original)
  }
}
