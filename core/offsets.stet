// Says where the records are in the vector. Offsets are kept by cell and not by slot, because
// looking them up is most of a simulation's work, and this way that takes one read.

import parallel
import ./fluids { Fluids }
import ./packing { fluids_by_slot, keep_pace, packed_starts }
import ./partitioning { Link, Partitioning, is_home_or_copy }
import ./ranges { Run, Section, Span }
import ./schema { Schema }
import ./shifts { Resize, Shifts, are_rising, growth_before }

const items_per_batch = 1 << 14

internal type Offsets {
  // Where each cell's owner keeps its record. A vector can outgrow 32 bits, and choosing between
  // two widths made lookups 15 to 30% slower.
  internal readonly starts: List<Size>,
  internal readonly sections: List<Section>,  // The values in each partition's slots.
  internal readonly link_runs: List<Run>,     // The values in each link's slots.
  internal readonly size: Size,
}

// Where each record starts, and then where the last one ends. Asking for their fluids one at a time
// saves a whole layout from making a list of them.
internal fn add_up_widths<Record: Plain>(
  schema: Schema,
  records: [Record],
  fluids_of: pure fn(Record) -> Fluids,
) -> List<Size> {
  claim result == packed_starts(schema, records.map(record => fluids_of(record)))

  var starts = List<Size>.filled(records.size + 1, 0)
  for at, record in records {
    starts[at + 1] = starts[at] + schema.width(fluids_of(record))
  }

  starts
}

// `by_slot` says where each slot's record starts, and then where the last one ends.
internal fn Offsets.new(partitioning: Partitioning, by_slot: [Size]) -> Offsets {
  require by_slot.size == partitioning.cells.size + 1
  claim result.agree_with(partitioning, by_slot)

  var starts = List<Size>.filled(partitioning.cell_count, 0)
  starts.parallel_chunks(items_per_batch, (first, edit batch) => {
    copy_starts(edit batch, first, partitioning, by_slot)
  })

  Offsets {
    starts,
    sections: partitioning.sections.map(slots => {
      [interior, boundary, copies, end] = slots.bounds()
      Section.between([by_slot[interior], by_slot[boundary], by_slot[copies], by_slot[end]])
    }),
    link_runs: parallel.map(partitioning.links, link => {
      from = by_slot[link.from]
      Run { from, to: by_slot[link.to], size: by_slot[link.from + link.size] - from }
    }),
    size: by_slot[partitioning.cells.size],
  }
}

// Here and below, `starts` is for just the cells from `first` on.
fn copy_starts(edit starts: [Size], first: Size, partitioning: Partitioning, by_slot: [Size]) {
  claim every at, start in starts { by_slot.get(partitioning.home(first + at)) == start }

  for stretch in partitioning.stretches.within(Span { start: first, end: first + starts.size }) {
    invariant every at in 0.._rest.cell - first {
      by_slot.get(partitioning.home(first + at)) == starts[at]
    }

    slot = partitioning.first_slots[stretch.number]
    for at, edit start in starts[stretch.first_cell - first..][..stretch.size] {
      start = by_slot[slot + at]
    }
  }
}

// Where a slot's record starts. For the slot after the last, that's where the vector ends.
internal fn Offsets.of_slot(self, partitioning: Partitioning, slot: Size) -> Int {
  claim result == @start_of(partitioning, slot)

  cell = partitioning.cells.get(slot) else return @size
  @starts[cell] + @distance_from_home(partitioning, slot, partitioning.first_link_past(slot))
}

// How far a slot's record is from its owner's, given the slot's `first_link_past`.
internal fn Offsets.distance_from_home(
  self,
  partitioning: Partitioning,
  slot: Int,
  link: Int,
) -> Int {
  is_copy = partitioning.links.get(link) is some(next) and next.to <= slot
  if is_copy { @link_runs[link].to - @link_runs[link].from } else { 0 }
}

// Where a partition keeps its copy of the owned value at `offset`, if it has one.
internal fn Offsets.of_copy(self, partitioning: Partitioning, partition: Int, offset: Int) -> Int? {
  spec first = partitioning.link_bounds[partition]
  spec end = partitioning.link_bounds[partition + 1]

  proved require 0 <= partition < partitioning.sections.size
    and @link_runs.size == partitioning.links.size
  proved require every j in first..end {
    @link_runs[j].from + @link_runs[j].size <= @size and every i in first..j {
      @link_runs[i].from + @link_runs[i].size <= @link_runs[j].from
    }
  }

  claim if result is some(to) {
    any at in first..end { @link_runs[at].joins(offset, to) }
  } else {
    every at in first..end { not 0 <= offset - @link_runs[at].from < @link_runs[at].size }
  }

  links = partitioning.links_into(partition)
  run = @link_runs[try links.find_holder(offset, link => @link_runs[link].source())]
  run.to + (offset - run.from)
}

// Makes room for records that change size. `before` and `after` say where each slot's record
// starts.
internal fn Offsets.resize(
  edit self,
  partitioning: Partitioning,
  resizes: [Resize],
  before: ProofOnly<List<Int>>,
  after: ProofOnly<List<Int>>,
) {
  proved require @agree_with(partitioning, before) and are_rising(resizes)
  proved require after.size == before.size
    and every slot, start in before { after[slot] == start + growth_before(resizes, slot) }
  claim @agree_with(partitioning, after)

  if not resizes.is_empty() {
    @shift(partitioning, Shifts.new(partitioning.cells.size, resizes))
  }
}

// Moves every offset by its own slot's distance.
fn Offsets.shift(edit self, partitioning: Partitioning, shifts: Shifts) {
  require @sections.size == partitioning.sections.size
    and @link_runs.size == partitioning.links.size
  claim @are_shifted(old self, partitioning, shifts)

  spec before = self
  @starts.parallel_chunks(items_per_batch, (first, edit starts) => {
    invariant @starts.size == before.starts.size and every cell, start in before.starts {
      @starts[cell]
        == start + if cell < first { shifts.distance(partitioning.home(cell)) } else { 0 }
    }

    shift_starts(edit starts, first, partitioning, shifts)
  })

  @link_runs.parallel_chunks(items_per_batch, (first, edit runs) => {
    invariant @link_runs.size == before.link_runs.size and every at, run in before.link_runs {
      if at < first {
        is_shifted_run(@link_runs[at], run, partitioning.links[at], shifts)
      } else {
        @link_runs[at] == run
      }
    }

    shift_runs(edit runs, partitioning.links[first..first + runs.size], shifts)
  })

  for partition, edit section in @sections {
    section = shift_section(section, partitioning.sections[partition], shifts)
  }

  @size += shifts.at(u32(partitioning.cells.size))
}

fn shift_section(section: Section, slots: Section, shifts: Shifts) -> Section {
  claim is_shifted_section(result, section, slots, shifts)

  var bounds = section.bounds()
  for at, slot in slots.bounds() { bounds[at] += shifts.at(u32(slot)) }
  Section.between(bounds)
}

// Stretches vary in size, so a loop over each one's cells would keep being mispredicted. Each
// writes its distance to a fixed number of lanes instead, and the next one overwrites those that
// were extra.
simd fn shift_starts(edit starts: [Size], first: Size, partitioning: Partitioning, shifts: Shifts) {
  claim every at, start in old starts {
    starts[at] == start + shifts.distance(partitioning.home(first + at))
  }

  var distances = [0; 128]
  for done in 0..starts.size by 64 {
    invariant every at, start in old starts {
      starts[at]
        == start + if at < done { shifts.distance(partitioning.home(first + at)) } else { 0 }
    }

    edit row = starts[done..min(done + 64, starts.size)]
    find_distances(
      edit distances,
      Span { start: first + done, end: first + done + row.size },
      partitioning,
      shifts,
    )
    for lane, edit start in row { start += distances[lane] }
  }
}

inline fn find_distances(
  edit distances: [Int; 128],
  cells: Span,
  partitioning: Partitioning,
  shifts: Shifts,
) {
  proved require cells.size() <= 64
  claim every lane in 0..cells.size() {
    distances[lane] == shifts.distance(partitioning.home(cells.start + lane))
  }

  for stretch in partitioning.stretches.within(cells) {
    invariant identical(_rest.stretches, partitioning.stretches)
      and _rest.end == cells.end
      and _rest.cell >= cells.start
    invariant every lane in 0.._rest.cell - cells.start {
      distances[lane] == shifts.distance(partitioning.home(cells.start + lane))
    }

    slot = partitioning.first_slots[stretch.number]
    edit lanes = distances[stretch.first_cell % 64..][..64]
    if shifts.shared_by(slot, slot + stretch.size - 1) is some(distance) {
      for lane in 0..32 { lanes[lane] = distance }
      if stretch.size > 32 {
        for lane in 32..64 { lanes[lane] = distance }
      }
    } else {
      for lane in 0..stretch.size { lanes[lane] = shifts.at(slot + u32(lane)) }
    }
  }
}

simd fn shift_runs(edit runs: [Run], links: [Link], shifts: Shifts) {
  require runs.size == links.size
  claim every at, link in links { is_shifted_run(runs[at], (old runs)[at], link, shifts) }

  for at, link in links {
    edit run = runs[at]
    run.from += shifts.at(link.from)
    run.to += shifts.at(link.to)
    run.size += shifts.at(link.from + link.size) - shifts.at(link.from)
  }
}

// Whether these are the offsets of records that start where `by_slot` says.
internal spec fn Offsets.agree_with(self, partitioning: Partitioning, by_slot: [Int]) -> Bool {
  by_slot.size == partitioning.cells.size + 1
    and @size == by_slot[partitioning.cells.size]
    and @starts.size == partitioning.cell_count
    and @sections.size == partitioning.sections.size
    and @link_runs.size == partitioning.links.size
    and (every cell, start in @starts { start == by_slot[partitioning.home(cell)] })
    and (every partition, slots in partitioning.sections {
      section = @sections[partition]
      section.interior.start == by_slot[slots.interior.start]
        and section.boundary.start == by_slot[slots.boundary.start]
        and section.copies.start == by_slot[slots.copies.start]
        and section.copies.end == by_slot[slots.copies.end]
    })
    and every at, link in partitioning.links {
      run = @link_runs[at]
      run.from == by_slot[link.from]
        and run.to == by_slot[link.to]
        and run.from + run.size == by_slot[link.from + link.size]
    }
}

// Reading an offset gives the plain answer, for a copy as well as for an owned record.
internal proof fn offset_is_read(
  offsets: Offsets,
  partitioning: Partitioning,
  schema: Schema,
  fluids: [Fluids],
  slot: Size,
) {
  spec starts = packed_starts(schema, fluids_by_slot(partitioning.cells, fluids))

  require offsets.agree_with(partitioning, starts) and slot <= partitioning.cells.size

  claim offsets.start_of(partitioning, slot) == starts[slot]

  if slot < partitioning.cells.size {
    is_home_or_copy(partitioning, slot)
    if partitioning.links.get(partitioning.first_link_past(slot)) is some(link)
        and link.to <= slot {
      keep_pace(starts, link.to, starts, link.from, link.size)
    }
  }
}

internal spec fn Offsets.start_of(self, partitioning: Partitioning, slot: Size) -> Int {
  cell = partitioning.cells.get(slot) else return @size
  link = partitioning.first_link_past(slot)
  is_copy = partitioning.links.get(link) is some(next) and next.to <= slot
  (@starts.get(cell) else 0)
    + if is_copy and @link_runs.get(link) is some(run) { run.to - run.from } else { 0 }
}

internal spec fn Offsets.are_shifted(
  self,
  before: Offsets,
  partitioning: Partitioning,
  shifts: Shifts,
) -> Bool {
  @size == before.size + shifts.distance(partitioning.cells.size)
    and @starts.size == before.starts.size
    and @sections.size == before.sections.size
    and @sections.size == partitioning.sections.size
    and @link_runs.size == before.link_runs.size
    and @link_runs.size == partitioning.links.size
    and (every cell, start in before.starts {
      @starts[cell] == start + shifts.distance(partitioning.home(cell))
    })
    and (every at, slots in partitioning.sections {
      is_shifted_section(@sections[at], before.sections[at], slots, shifts)
    })
    and every at, link in partitioning.links {
      is_shifted_run(@link_runs[at], before.link_runs[at], link, shifts)
    }
}

spec fn is_shifted_run(run: Run, before: Run, link: Link, shifts: Shifts) -> Bool {
  run.from == before.from + shifts.distance(link.from)
    and run.to == before.to + shifts.distance(link.to)
    and run.from + run.size == before.from + before.size + shifts.distance(link.from + link.size)
}

spec fn is_shifted_section(
  section: Section,
  before: Section,
  slots: Section,
  shifts: Shifts,
) -> Bool {
  section.interior.start == before.interior.start + shifts.distance(slots.interior.start)
    and section.boundary.start == before.boundary.start + shifts.distance(slots.boundary.start)
    and section.copies.start == before.copies.start + shifts.distance(slots.copies.start)
    and section.copies.end == before.copies.end + shifts.distance(slots.copies.end)
}
