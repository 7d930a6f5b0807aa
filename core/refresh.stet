// Refreshes copies on several cores. A core may only touch its own part of the vector, so the
// partitions are grouped into *bands*, and a core carries out the links that lie within one band.
// Each round draws the bands differently, until the last has just one, and takes all that's left.

import parallel
import ./offsets { Offsets }
import ./partitioning { Partitioning }
import ./ranges { Run, is_landed_on }

// Bands are made of whole eighths of the partitions.
const slice_count = 8

// A round's bands are `width` slices wide, and the first is cut short by `stagger` of them.
type Round { width: Int, stagger: Int }

const rounds = [
  Round { width: 2, stagger: 0 },
  Round { width: 2, stagger: 1 },
  Round { width: 4, stagger: 0 },
  Round { width: 8, stagger: 0 },
]

fn Round.band_of(self, slice: Int) -> Int { (slice + @stagger) / @width }

fn Round.first_slice(self, band: Int) -> Int { (band * @width - @stagger).clamp(0, slice_count) }

// For two slices, the first round in which they're in the same band.
const meetings: List<List<Int>> = List.filled_by(slice_count, a => {
  List.filled_by(slice_count, b => {
    rounds.find_where(round => round.band_of(a) == round.band_of(b))
      else panic("the last round has one band")
  })
})

// For each round, and each of its bands, the links to carry out.
internal type Schedule { rounds: List<List<List<u32>>> }

internal fn Schedule.new(partitioning: Partitioning) -> Schedule {
  claim result.covers(partitioning.links.size)

  var links = rounds.map(round => List.filled(round.band_of(slice_count - 1) + 1, List<u32>()))
  count = partitioning.sections.size
  for receiver in 0..count {
    slice = slice_of(receiver, count)
    incoming = partitioning.links_into(receiver)
    for link in incoming.start..incoming.end {
      invariant every earlier in 0..link { is_in_rounds(links, links.size, earlier) }

      round = meetings[slice][slice_of(partitioning.links[link].sender, count)]
      add_link(edit links[round], rounds[round].band_of(slice), u32(link))
    }
  }

  Schedule { rounds: links }
}

inline fn add_link(edit bands: List<List<u32>>, band: Int, link: u32) {
  claim every each: Size {
    if each == link or is_in_bands(old bands, old bands.size, each) {
      is_in_bands(bands, bands.size, each)
    }
  }

  bands[band].push(link)
}

fn slice_of(partition: Int, partition_count: Int) -> Int {
  partition * slice_count / partition_count
}

// Where a slice's values start.
fn start_of_slice(offsets: Offsets, slice: Int) -> Int {
  partition = (slice * offsets.sections.size).ceil_div(slice_count)
  offsets.sections.get(partition)?.interior.start else offsets.size
}

// Where each band's values start. Past the last band, that's where the vector ends.
fn Round.bounds(self, offsets: Offsets) -> [Int; slice_count + 1] {
  claim never allocates

  var bounds = [0; slice_count + 1]
  for band, edit bound in bounds { bound = start_of_slice(offsets, @first_slice(band)) }
  bounds
}

internal fn Schedule.refresh<T: Plain>(self, offsets: Offsets, edit values: [T]) {
  proved require @covers(offsets.link_runs.size) and are_independent(offsets.link_runs)
  claim are_carried_out(offsets.link_runs, old values, values)

  before: ProofOnly<List<T>> = proof_only(values)
  runs = offsets.link_runs
  for round, bands in @rounds {
    bounds = rounds[round].bounds(offsets)
    refresh_bands(edit values, bounds[..=bands.size], bands, runs, before)
  }
}

fn refresh_bands<T: Plain>(
  edit values: [T],
  bounds: [Int],
  bands: [List<u32>],
  runs: [Run],
  before: ProofOnly<List<T>>,
) {
  proved require bounds.size == bands.size + 1 and are_independent(runs)
  proved require spares_the_rest(runs, before, values, 0)
  claim spares_the_rest(runs, before, values, 0)
  claim every link, run in runs {
    if is_done(run, before, old values, 0) or is_in_bands(bands, bands.size, link) {
      is_done(run, before, values, 0)
    }
  }

  parallel.parts(edit values, bounds, (band, edit own) => {
    refresh_band(edit own, bounds[band], bands[band], runs, before)
  })
}

// `part` is the piece of the vector that begins at `start`.
fn refresh_band<T: Plain>(
  edit part: [T],
  start: Size,
  links: [u32],
  runs: [Run],
  before: ProofOnly<List<T>>,
) {
  spec is_ready = are_independent(runs) and spares_the_rest(runs, before, old part, start)

  claim if is_ready {
    spares_the_rest(runs, before, part, start)
      and undoes_nothing(runs, before, old part, part, start)
  }

  claim if is_ready {
    every link in links {
      link < runs.size and is_done(runs[link], before, part, start)
    }
  }

  claim never allocates

  for link in links {
    run = runs[link]
    part.copy_items(run.from - start, run.to - start, run.size)
  }
}

internal fn refresh_on_one_core<T: Plain>(runs: [Run], edit values: [T]) {
  proved require are_independent(runs)
  claim are_carried_out(runs, old values, values)
  claim never allocates

  for run in runs { values.copy_items(run.from, run.to, run.size) }
}

internal spec fn Schedule.covers(self, link_count: Int) -> Bool {
  every link in 0..link_count { is_in_rounds(@rounds, @rounds.size, link) }
}

// No run writes what any run reads, or what another writes, so they can go in any order.
internal spec fn are_independent(runs: [Run]) -> Bool {
  every j, run in runs {
    (every other in runs {
      run.to + run.size <= other.from or other.from + other.size <= run.to
    }) and every i in 0..j { runs[i].to + runs[i].size <= run.to }
  }
}

internal spec fn are_carried_out<T: Exact>(runs: [Run], before: [T], after: [T]) -> Bool {
  spares_the_rest(runs, before, after, 0) and every run in runs { is_done(run, before, after, 0) }
}

spec fn spares_the_rest<T: Exact>(runs: [Run], before: [T], part: [T], start: Int) -> Bool {
  0 <= start and start + part.size <= before.size and every at, value in part {
    is_landed_on(runs, start + at) or identical(value, before[start + at])
  }
}

spec fn is_done<T: Exact>(run: Run, before: [T], part: [T], start: Int) -> Bool {
  every to in run.to..run.to + run.size { has_arrived(run, to, before, part, start) }
}

spec fn has_arrived<T: Exact>(run: Run, to: Int, before: [T], part: [T], start: Int) -> Bool {
  from = to - run.to + run.from
  0 <= from < before.size
    and 0 <= to - start < part.size
    and identical(part[to - start], before[from])
}

spec fn undoes_nothing<T: Exact>(
  runs: [Run],
  before: [T],
  earlier: [T],
  part: [T],
  start: Int,
) -> Bool {
  every run in runs {
    every to in run.to..run.to + run.size {
      if has_arrived(run, to, before, earlier, start) { has_arrived(run, to, before, part, start) }
    }
  }
}

spec fn is_in_rounds(all: [List<List<u32>>], count: Int, link: Int) -> Bool {
  any round, bands in all { round < count and is_in_bands(bands, bands.size, link) }
}

spec fn is_in_bands(bands: [List<u32>], count: Int, link: Int) -> Bool {
  any band, links in bands {
    band < count and any each in links { each == link }
  }
}
