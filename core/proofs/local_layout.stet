// Terms and lemmas for the steps of a local update, and of packing.

part of local_layout

// Whether a remap is right for the places before `end`.
spec fn LocalLayout.is_plan(self, remap: Remap, after: [Fluids], end: Int) -> Bool {
  new_labels = packed_labels(@schema, after)
  0 <= end <= @fluids.size
    and after.size == @fluids.size
    and remap.old_size == @starts[end]
    and remap.new_size == packed_starts(@schema, after)[end]
    and remap.unknown_count == @schema.unknown_count
    and (every fill in remap.fills {
      fill.at < new_labels.size
        and fill.cell == @subdomain.cells[new_labels[fill.at].record]
        and fill.unknown == new_labels[fill.at].unknown
        and not @schema.needs(@fluids[new_labels[fill.at].record], fill.unknown)
    })
    and every from: Size {
      every to: Size {
        if joins(remap.runs, from, to) {
          from < @labels().size and to < new_labels.size and @labels()[from] == new_labels[to]
        }
      }
    }
}

proof fn keeps_records(
  local: LocalLayout,
  after: [Fluids],
  earlier: Remap,
  remap: Remap,
  start: Int,
  end: Int,
) {
  require local.is_plan(earlier, after, start) and start <= end <= after.size
  require every place in start..end { local.fluids[place] == after[place] }
  require remap.has_kept(earlier, local.starts[end] - local.starts[start])
  claim local.is_plan(remap, after, end)

  (new_starts, new_labels) =
    (packed_starts(local.schema, after), packed_labels(local.schema, after))
  keep_pace(new_starts, start, local.starts, start, end - start)
  prove every to in new_starts[start]..new_starts[end] {
    local.labels()[to - new_starts[start] + local.starts[start]] == new_labels[to]
  } by {
    prove local.labels()[to - new_starts[start] + local.starts[start]].record
      == new_labels[to].record
  }
}

// Packing a run's records carries on from the ones before it.
proof fn packs_a_run<T: Exact>(
  local: LocalLayout,
  values: [T],
  places: [Int],
  run: Run,
  fluids: [Fluids],
  records: [T],
) {
  require run.to == fluids.size and run.to + run.size <= places.size
  require run.from + run.size <= local.fluids.size
  require every at in run.to..run.to + run.size { places[at] == at - run.to + run.from }
  require local.has_records(fluids, records, places, values)
  claim local.has_records(
    fluids + local.fluids[run.from..run.from + run.size],
    records + values[local.starts[run.from]..local.starts[run.from + run.size]],
    places,
    values,
  )

  starts = packed_starts(local.schema, local.fluids_in(places))
  keep_pace(starts, run.to, local.starts, run.from, run.size)
}
