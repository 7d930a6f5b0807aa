// Uses the package as a black-oil simulator would, for 50 time steps. Its one argument is the
// number of cells along a side of the field. It prints where the time went, and then totals of all
// that it read, which two builds should agree on.

import cellpack { Layout }
import ../black_oil
import ./field { Field }
import ./times { Times }

const step_count = 50
const refreshes_per_step = 20
const defaults: List<F64> = [200.0, 0.05, 0.01, 80.0, 0.5]

fn main() -> u8 {
  if Env.args() is [argument] and argument.to_int() is some(side) and side >= 8 {
    Console.print("{run(side)}")
    return 0
  }

  Log.line("usage: simulation CELLS_PER_SIDE, which is at least 8")
  2
}

data Totals {
  runs: Int = 0,
  fills: Int = 0,
  exchange_runs: Int = 0,
  unknowns: F64 = 0.0,
  pressures: F64 = 0.0,
  other_vectors: F64 = 0.0,
}

fn run(side: Size) -> Totals {
  var times = Times.new(), totals = Totals {}
  var model = times.measure("(the field)", () => Field.new(side))
  var layout = lay_out(model, edit times)
  var state = List.filled_by(layout.size(), at => F64(at % 1000))
  var previous = copy state, residual = copy state, spare = List<F64>()
  for step in 1..=step_count {
    is_tenth = step % 10 == 0
    times.measure("(the field)", () => {
      if is_tenth { model.cross_bubble_point() } else { model.move_fronts(step) }
    })

    remap = times.measure("update", () => layout.update(model.fluids))
    totals.runs += remap.runs.size
    totals.fills += remap.fills.size
    times.measure("apply", () => {
      remap.apply(edit state, defaults)
      remap.apply(edit previous, defaults)
    })

    times.measure("(the spare)", () => {
      spare.grow_to(remap.new_size, 0.0)
      spare.truncate(remap.new_size)
    })

    times.measure("apply_into", () => remap.apply_into(residual, edit spare, defaults))
    swap(edit residual, edit spare)

    exchanges = times.measure("exchanges", () => layout.exchanges())
    totals.exchange_runs += exchanges.sum(exchange => exchange.runs.size)
    for _ in 0..refreshes_per_step {
      times.measure("refresh_copies", () => layout.refresh_copies(edit state))
    }

    totals.unknowns += times.measure("offset", () => sum_unknowns(layout, state))
    if is_tenth {
      totals.pressures += times.measure("offset_in", () => sum_neighbors(model, layout, state))
    }
  }

  for at in 0..layout.size() by 101 { totals.other_vectors += previous[at] + residual[at] }
  times.print()
  totals
}

fn lay_out(model: Field, edit times: Times) -> Layout {
  mesh = times.measure("Mesh", () => model.mesh())
  times.measure(
    "Layout.new",
    () => Layout.new(mesh, model.owners, field.partition_count, black_oil.schema(), model.fluids),
  )
}

fn sum_unknowns(layout: Layout, values: [F64]) -> F64 {
  var sum = 0.0
  for cell in 0..layout.cell_count() {
    for unknown in 0..black_oil.unknown_count {
      if layout.offset(cell, unknown) is some(at) { sum += values[at] }
    }
  }

  sum
}

// Each partition reads, within its own section, the pressure of each cell that touches its own.
fn sum_neighbors(model: Field, layout: Layout, values: [F64]) -> F64 {
  var sum = 0.0
  for partition in 0..layout.partition_count() {
    for cells in [layout.interior_cells(partition), layout.boundary_cells(partition)] {
      for cell in cells {
        model.each_neighbor(cell, other => {
          if layout.offset_in(partition, other, black_oil.pressure) is some(at) {
            sum += values[at]
          }
        })
      }
    }
  }

  for (a, b) in model.faults {
    for (cell, other) in [(a, b), (b, a)] {
      partition = model.owners[cell]
      if layout.offset_in(partition, other, black_oil.pressure) is some(at) { sum += values[at] }
    }
  }

  sum
}
