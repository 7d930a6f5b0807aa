// Refreshes copies on several cores. A core may only touch its own part of the vector, so the
// partitions are grouped into *bands*, and a core carries out the links that lie within one band.
// Each round draws the bands differently, until the last has just one, and takes all that's left.

import parallel
import ./offsets { Offsets }
import ./partitioning { Partitioning }

// Bands are made of whole eighths of the partitions.
const slice_count = 8

// A round's bands are `width` slices wide, and the first is cut short by `stagger` of them.
type Round { width: Int, stagger: Int }

const rounds = [
  Round { width: 2, stagger: 0 },
  Round { width: 2, stagger: 1 },
  Round { width: 4, stagger: 0 },
  Round { width: 8, stagger: 0 },
]

fn Round.band_of(self, slice: Int) -> Int { (slice + @stagger) / @width }

fn Round.first_slice(self, band: Int) -> Int { (band * @width - @stagger).clamp(0, slice_count) }

// For two slices, the first round in which they're in the same band.
const meetings: List<List<Int>> = List.filled_by(slice_count, a => {
  List.filled_by(slice_count, b => {
    rounds.find_where(round => round.band_of(a) == round.band_of(b))
      else panic("the last round has one band")
  })
})

// For each round, and each of its bands, the links to carry out.
internal type Schedule { rounds: List<List<List<u32>>> }

internal fn Schedule.new(partitioning: Partitioning) -> Schedule {
  var links = rounds.map(round => List.filled(round.band_of(slice_count - 1) + 1, List<u32>()))
  count = partitioning.sections.size
  for receiver in 0..count {
    slice = slice_of(receiver, count)
    incoming = partitioning.links_into(receiver)
    for link in incoming.start..incoming.end {
      round = meetings[slice][slice_of(partitioning.links[link].sender, count)]
      links[round][rounds[round].band_of(slice)].push(u32(link))
    }
  }

  Schedule { rounds: links }
}

fn slice_of(partition: Int, partition_count: Int) -> Int {
  partition * slice_count / partition_count
}

// Where a slice's values start.
fn start_of_slice(offsets: Offsets, slice: Int) -> Int {
  partition = (slice * offsets.sections.size).ceil_div(slice_count)
  offsets.sections.get(partition)?.interior.start else offsets.size
}

internal fn Schedule.refresh<T: Plain>(self, offsets: Offsets, edit values: [T]) {
  for round, bands in @rounds {
    bounds = List.filled_by(
      bands.size + 1,
      band => start_of_slice(offsets, rounds[round].first_slice(band)),
    )
    parallel.parts(edit values, bounds, (band, edit own) => {
      for link in bands[band] {
        run = offsets.link_runs[link]
        own.copy_items(run.from - bounds[band], run.to - bounds[band], run.size)
      }
    })
  }
}
