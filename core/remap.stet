part moves, proofs/moves

import parallel
import ./batches { Batches }
import ./fluids { Fluids }
import ./problem { Problem }
import ./ranges { Run, Span, add_run, are_longest, is_landed_on, joins }
import ./schema { Schema }

// A shorter vector is remapped on one core.
const min_values_to_share = 1 << 17

// A position in the new vector whose unknown has just appeared.
pub data Fill { at: Size, cell: u32, unknown: u32 }

// Turns a vector of `old_size` values into one of `new_size`. Each position in the new vector is in
// exactly one run or one fill, and both lists are in rising order.
pub type Remap {
  pub readonly runs: List<Run> = [],
  pub readonly fills: List<Fill> = [],
  pub readonly old_size: Size = 0,
  pub readonly new_size: Size = 0,
  internal readonly unknown_count: Size,
}
  claim every run in @runs {
    run.size > 0 and run.from + run.size <= @old_size and run.to + run.size <= @new_size
  }
  claim every fill in @fills { fill.at < @new_size and fill.unknown < @unknown_count }
  // No position is read or written twice.
  claim are_in_order(@runs)
  claim every j, later in @fills {
    every i in 0..j { @fills[i].at < later.at }
  }
  claim are_apart(@runs, @fills, 0)
  // None in the new vector is left out.
  claim every at in 0..@new_size { is_landed_on(@runs, at) or is_filled(@fills, at) }
  claim @runs.sum(run => run.size) + @fills.size == @new_size
  claim are_longest(@runs)

// A remap starts empty, and is written from left to right by `keep`, `discard` and `add`.
internal fn Remap.new(unknown_count: Size) -> Remap { Remap { unknown_count } }

// Makes room for this many more runs, and as many fills.
internal fn Remap.reserve(edit self, count: Size) {
  @runs.reserve_exact(count)
  @fills.reserve_exact(count)
}

internal fn Remap.keep(edit self, size: Size) {
  claim @has_kept(old self, size)

  add_run(edit @runs, Run { from: @old_size, to: @new_size, size })
  @old_size += size
  @new_size += size
}

internal fn Remap.discard(edit self, size: Size) { @old_size += size }

internal fn Remap.add(edit self, cell: u32, unknown: u32) {
  require unknown < @unknown_count

  @fills.push(Fill { at: @new_size, cell, unknown })
  @new_size += 1
}

// Adds one cell's record, by merging the unknowns that it had with those that it needs.
internal fn Remap.change_record(
  edit self,
  schema: Schema,
  cell: u32,
  before: Fluids,
  after: Fluids,
) {
  claim @old_size == old @old_size + schema.width(before)
    and @new_size == old @new_size + schema.width(after)
  claim @has_changed(old self, schema, cell, before, after)

  var done = 0
  for at, unknown in schema.unknowns(after) {
    invariant @old_size == old @old_size + done and @new_size == old @new_size + at

    if schema.position(before, unknown) is some(position) {
      @discard(position - done)
      @keep(1)
      done = position + 1
    } else {
      @add(cell, unknown)
    }
  }

  @discard(schema.width(before) - done)
}

// Carries on with the remap of the next part of the vector.
internal fn Remap.append(edit self, next: Remap) {
  require next.unknown_count == @unknown_count
  claim @old_size == old @old_size + next.old_size and @new_size == old @new_size + next.new_size
  claim are_from_either(@runs, old @runs, next.runs, old @old_size, old @new_size)
  claim are_appended(@fills, old @fills, next.fills, old @new_size)
    and @fills.size == old @fills.size + next.fills.size

  for at, run in next.runs {
    invariant are_from_either(@runs, old @runs, next.runs, @old_size, @new_size)
    invariant every to: Size {
      if is_landed_on(old @runs, to) or is_landed_on(next.runs[..at], to - @new_size) {
        is_landed_on(@runs, to)
      }
    }

    invariant @runs.sum(each => each.size)
      == (old @runs).sum(each => each.size) + next.runs[..at].sum(each => each.size)
    invariant every each in @runs {
      each.size > 0
        and each.from + each.size
          <= @old_size + if at < next.runs.size { next.runs[at].from } else { next.old_size }
        and each.to + each.size
          <= @new_size + if at < next.runs.size { next.runs[at].to } else { next.new_size }
    }

    invariant are_in_order(@runs) and are_longest(@runs)
    invariant at == 0
      or (@runs.last() is some(last)
        and last.from + last.size == @old_size + next.runs[at - 1].from + next.runs[at - 1].size
        and last.to + last.size == @new_size + next.runs[at - 1].to + next.runs[at - 1].size)
    invariant are_apart(@runs, @fills, 0) and are_apart(@runs, next.fills, @new_size)

    moved = Run { from: @old_size + run.from, to: @new_size + run.to, size: run.size }
    if at == 0 { add_run(edit @runs, moved) } else { @runs.push(moved) }
  }

  for at, fill in next.fills {
    invariant @fills.size == old @fills.size + at
    invariant are_appended(@fills, old @fills, next.fills, @new_size)

    @fills.push(Fill { ..fill, at: @new_size + fill.at })
  }

  @old_size += next.old_size
  @new_size += next.new_size
}

// Remaps a vector in place, without touching the runs that stay where they are. `defaults` has a
// value for each of the schema's unknowns.
pub fn Remap.apply<T: Plain>(self, edit values: List<T>, defaults: [T]) fails Problem {
  claim succeeds == (old values.size == @old_size and defaults.size == @unknown_count)
  claim if succeeds { values.size == @new_size } else { identical(values, old values) }
  claim if succeeds { @is_applied(old values, values, defaults) }

  @check_sizes(values.size, defaults.size)
  if @new_size >= min_values_to_share and @affordable_shares() is some(shares) {
    @move_in_shares(edit values, defaults, shares)
  } else {
    @move_on_one_core(edit values, defaults)
  }
}

fn Remap.move_on_one_core<T: Plain>(self, edit values: List<T>, defaults: [T]) {
  require values.size == @old_size, defaults.size == @unknown_count
  claim values.size == @new_size and @is_applied(old values, values, defaults)

  // A vector only grows if it has a fill, so there is a default to pad it with for the moment.
  if @new_size > @old_size { values.grow_to(@new_size, defaults[0]) }

  // Values keep their order, so a run that moves down can only land on earlier runs that move down,
  // and one that moves up on later runs that move up. Those are always moved first.
  for at, run in @runs {
    invariant every i, each in @runs {
      holds_run(values, if i < at { min(each.from, each.to) } else { each.from }, old values, each)
    }

    if run.to < run.from { values.copy_items(run.from, run.to, run.size) }
  }

  for at, run in reverse @runs {
    invariant every i, each in @runs {
      holds_run(values, if i < at { min(each.from, each.to) } else { each.to }, old values, each)
    }

    if run.to > run.from { values.copy_items(run.from, run.to, run.size) }
  }

  values.truncate(@new_size)
  @write_defaults(edit values, defaults)
}

// Like `apply`, but writes to a second vector, of `new_size` values, and leaves the first alone.
pub fn Remap.apply_into<T: Plain>(self, source: [T], edit target: [T], defaults: [T])
    fails Problem {
  claim succeeds
    == (source.size == @old_size and target.size == @new_size and defaults.size == @unknown_count)
  claim if fails { identical(target, old target) }
  claim if succeeds { @is_applied(source, target, defaults) }

  // Only sharing the work may allocate. Everything else that this calls claims not to.
  claim if @new_size < min_values_to_share { Remap.write_in_batches never called }

  @check_sizes(source.size, defaults.size)
  if target.size != @new_size { fail :wrong_vector_size(target.size, @new_size) }

  if @new_size >= min_values_to_share {
    @write_in_batches(source, edit target, defaults, values_per_batch)
  } else {
    @write_on_one_core(source, edit target, defaults)
  }
}

fn Remap.write_on_one_core<T: Plain>(self, source: [T], edit target: [T], defaults: [T]) {
  require source.size == @old_size, target.size == @new_size, defaults.size == @unknown_count
  claim @is_applied(source, target, defaults)
  claim never allocates

  for at, run in @runs {
    invariant every i in 0..at { holds_run(target, @runs[i].to, source, @runs[i]) }

    target[run.to..run.to + run.size].copy_from(source[run.from..run.from + run.size])
  }

  @write_defaults(edit target, defaults)
}

fn Remap.check_sizes(self, value_count: Size, default_count: Size) fails Problem {
  claim never allocates

  if value_count != @old_size { fail :wrong_vector_size(value_count, @old_size) }
  if default_count != @unknown_count { fail :wrong_default_count(default_count, @unknown_count) }
}

fn Remap.write_defaults<T: Plain>(self, edit values: [T], defaults: [T]) {
  require values.size == @new_size, defaults.size == @unknown_count
  claim @has_defaults(values, defaults)
  claim every run in @runs {
    every at in run.to..run.to + run.size { identical(values[at], (old values)[at]) }
  }

  for fill in @fills { values[fill.at] = defaults[fill.unknown] }
}

spec fn are_in_order(runs: [Run]) -> Bool {
  every j, later in runs {
    every i in 0..j {
      runs[i].from + runs[i].size <= later.from and runs[i].to + runs[i].size <= later.to
    }
  }
}

// No run lands on one of these fills, whose positions count from `start`.
spec fn are_apart(runs: [Run], fills: [Fill], start: Int) -> Bool {
  every run in runs {
    every fill in fills { not run.to <= start + fill.at < run.to + run.size }
  }
}

internal spec fn Remap.is_applied<T: Exact>(self, before: [T], after: [T], defaults: [T]) -> Bool {
  @has_survivors(before, after) and @has_defaults(after, defaults)
}

spec fn Remap.has_survivors<T: Exact>(self, before: [T], after: [T]) -> Bool {
  every run in @runs { holds_run(after, run.to, before, run) }
}

spec fn Remap.has_defaults<T: Exact>(self, values: [T], defaults: [T]) -> Bool {
  every fill in @fills {
    fill.at < values.size
      and fill.unknown < defaults.size
      and identical(values[fill.at], defaults[fill.unknown])
  }
}

// Whether the values that a run had in `before` are now at `start`.
spec fn holds_run<T: Exact>(values: [T], start: Int, before: [T], run: Run) -> Bool {
  0 <= start
    and start + run.size <= values.size
    and run.from + run.size <= before.size
    and every at in start..start + run.size { identical(values[at], before[at - start + run.from]) }
}

// Whether this is an earlier remap, followed by `size` values that survive.
internal spec fn Remap.has_kept(self, earlier: Remap, size: Int) -> Bool {
  @old_size == earlier.old_size + size
    and @new_size == earlier.new_size + size
    and @fills == earlier.fills
    and @unknown_count == earlier.unknown_count
    and every from: Size {
      every to: Size {
        if joins(@runs, from, to) {
          joins(earlier.runs, from, to)
            or (earlier.new_size <= to < @new_size and to - from == @new_size - @old_size)
        }
      }
    }
}

// Whether all that's been added to an earlier remap is for one record. Runs join the same unknown,
// and fills are for the unknowns that it didn't have.
internal spec fn Remap.has_changed(
  self,
  earlier: Remap,
  schema: Schema,
  cell: u32,
  before: Fluids,
  after: Fluids,
) -> Bool {
  (had, has) = (schema.unknowns(before), schema.unknowns(after))
  @unknown_count == earlier.unknown_count
    and (every from: Size {
      every to: Size {
        if joins(@runs, from, to) {
          joins(earlier.runs, from, to)
            or (0 <= from - earlier.old_size < had.size
              and 0 <= to - earlier.new_size < has.size
              and had[from - earlier.old_size] == has[to - earlier.new_size])
        }
      }
    })
    and every number, fill in @fills {
      if number < earlier.fills.size {
        fill == earlier.fills[number]
      } else {
        fill.cell == cell
          and 0 <= fill.at - earlier.new_size < has.size
          and has[fill.at - earlier.new_size] == fill.unknown
          and not schema.needs(before, fill.unknown)
      }
    }
}

spec fn is_filled(fills: [Fill], at: Int) -> Bool {
  any fill in fills { fill.at == at }
}

// These runs join only what the first ones do, or what the next ones do from these starts on.
spec fn are_from_either(
  runs: [Run],
  first: [Run],
  next: [Run],
  old_start: Int,
  new_start: Int,
) -> Bool {
  every from: Size {
    every to: Size {
      if joins(runs, from, to) {
        joins(first, from, to) or joins(next, from - old_start, to - new_start)
      }
    }
  }
}

spec fn are_appended(fills: [Fill], first: [Fill], next: [Fill], start: Int) -> Bool {
  fills.size <= first.size + next.size and every at, fill in fills {
    if at < first.size {
      fill == first[at]
    } else {
      original = next[at - first.size]
      fill.at == start + original.at
        and fill.cell == original.cell
        and fill.unknown == original.unknown
    }
  }
}
