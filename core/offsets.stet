// Says where the records are in the vector. Offsets are kept by cell and not by slot, because
// looking them up is most of a simulation's work, and this way that takes one read.

import parallel
import ./partitioning { Link, Partitioning }
import ./ranges { Run, Section, Span }
import ./shifts { Shifts }

const items_per_batch = 1 << 14

internal type Offsets {
  // Where each cell's owner keeps its record. A vector can outgrow 32 bits, and choosing between
  // two widths made lookups 15 to 30% slower.
  internal readonly starts: List<Size>,
  internal readonly sections: List<Section>,  // The values in each partition's slots.
  internal readonly link_runs: List<Run>,     // The values in each link's slots.
  internal readonly size: Size,
}

// `start_of` says where each slot's record starts, and then where the last one ends.
internal fn Offsets.new(partitioning: Partitioning, start_of: pure fn(u32) -> Size) -> Offsets {
  var starts = List<Size>.filled(partitioning.cell_count, 0)
  starts.parallel_chunks(items_per_batch, (first, edit batch) => {
    for stretch in partitioning.stretches.within(Span { start: first, end: first + batch.size }) {
      slot = partitioning.first_slots[stretch.number]
      for at in 0..stretch.size {
        batch[stretch.first_cell - first + at] = start_of(slot + u32(at))
      }
    }
  })

  Offsets {
    starts,
    sections: partitioning.sections.map(slots => {
      var bounds = slots.bounds()
      for edit bound in bounds { bound = start_of(u32(bound)) }
      Section.between(bounds)
    }),
    link_runs: parallel.map(partitioning.links, link => {
      from = start_of(link.from)
      Run { from, to: start_of(link.to), size: start_of(link.from + link.size) - from }
    }),
    size: start_of(u32(partitioning.cells.size)),
  }
}

// Where a slot's record starts. For the slot after the last, that's where the vector ends.
internal fn Offsets.of_slot(self, partitioning: Partitioning, slot: Int) -> Int {
  cell = partitioning.cells.get(slot) else return @size
  @starts[cell] + @distance_from_home(partitioning, slot, partitioning.first_link_past(slot))
}

// How far a slot's record is from its owner's, given the slot's `first_link_past`.
internal fn Offsets.distance_from_home(
  self,
  partitioning: Partitioning,
  slot: Int,
  link: Int,
) -> Int {
  is_copy = partitioning.links.get(link) is some(next) and next.to <= slot
  if is_copy { @link_runs[link].to - @link_runs[link].from } else { 0 }
}

// Where a partition keeps its copy of the owned value at `offset`, if it has one.
internal fn Offsets.of_copy(self, partitioning: Partitioning, partition: Int, offset: Int) -> Int? {
  links = partitioning.links_into(partition)
  run = @link_runs[try links.find_holder(offset, link => @link_runs[link].source())]
  run.to + (offset - run.from)
}

internal fn Offsets.shift(edit self, partitioning: Partitioning, shifts: Shifts) {
  @starts.parallel_chunks(items_per_batch, (first, edit starts) => {
    shift_starts(edit starts, first, partitioning, shifts)
  })

  @link_runs.parallel_chunks(items_per_batch, (first, edit runs) => {
    shift_runs(edit runs, partitioning.links[first..first + runs.size], shifts)
  })

  for partition, edit section in @sections {
    var bounds = section.bounds()
    for at, slot in partitioning.sections[partition].bounds() { bounds[at] += shifts.at(u32(slot)) }
    section = Section.between(bounds)
  }

  @size += shifts.at(u32(partitioning.cells.size))
}

// Stretches vary in size, so a loop over each one's cells would keep being mispredicted. Each
// writes its distance to a fixed number of lanes instead, and the next one overwrites those that
// were extra.
simd fn shift_starts(edit starts: [Size], first: Size, partitioning: Partitioning, shifts: Shifts) {
  var distances = [0; 128]
  for done in 0..starts.size by 64 {
    edit row = starts[done..min(done + 64, starts.size)]
    cells = Span { start: first + done, end: first + done + row.size }
    for stretch in partitioning.stretches.within(cells) {
      slot = partitioning.first_slots[stretch.number]
      edit lanes = distances[stretch.first_cell % 64..][..64]
      if shifts.shared_by(slot, slot + stretch.size - 1) is some(distance) {
        for lane in 0..32 { lanes[lane] = distance }
        if stretch.size > 32 {
          for lane in 32..64 { lanes[lane] = distance }
        }
      } else {
        for lane in 0..stretch.size { lanes[lane] = shifts.at(slot + u32(lane)) }
      }
    }

    for lane, edit start in row { start += distances[lane] }
  }
}

simd fn shift_runs(edit runs: [Run], links: [Link], shifts: Shifts) {
  for at, link in links {
    edit run = runs[at]
    run.from += shifts.at(link.from)
    run.to += shifts.at(link.to)
    run.size += shifts.at(link.from + link.size) - shifts.at(link.from)
  }
}
