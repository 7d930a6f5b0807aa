// A row of six cells that two partitions share. Water reaches one cell, and gas comes out of
// solution in the next.

import cellpack { Fluids, Layout, Mesh }
import ../black_oil

const names: List<Text> = ["p", "Sw", "Sg", "Rs", "Rv"]
const defaults: List<F64> = [200.0, 0.05, 0.01, 80.0, 0.0]

fn main() {
  var fluids: List<Fluids> = [:water, :oil_water, :oil, :oil, :gas, :rock]
  var layout = Layout.new(Mesh.box(6, 1, 1), [0, 0, 0, 1, 1, 1], 2, black_oil.schema(), fluids)

  var values = List.filled_by(layout.size(), at => defaults[layout.entry_at(at).unknown])
  for cell in 0..layout.cell_count() {
    if layout.offset(cell, black_oil.pressure) is some(at) { values[at] = F64(250 - 10 * cell) }
  }

  layout.refresh_copies(edit values)
  print_vector(layout, values)

  fluids[2] = :oil_water
  fluids[3] = :oil_gas
  remap = layout.update(fluids)
  remap.apply(edit values, defaults)
  Console.print("\nAfter a remap of {remap.runs.size} runs and {remap.fills.size} defaults:")
  print_vector(layout, values)

  for exchange in layout.exchanges() {
    for run in exchange.runs {
      ranges = "{run.from}..{run.from + run.size} to {run.to}..{run.to + run.size}"
      Console.print("Partition {exchange.sender} sends {ranges} in partition {exchange.receiver}")
    }
  }
}

fn print_vector(layout: Layout, values: [F64]) {
  for partition in 0..layout.partition_count() {
    Console.print("Partition {partition}")
    section = layout.section(partition)
    for (title, span) in [
      ("interior", section.interior),
      ("boundary", section.boundary),
      ("copies", section.copies),
    ] {
      var line = "  {title.pad_end(8)}"
      for at in span.start..span.end {
        entry = layout.entry_at(at)
        line.add(" {names[entry.unknown]}[{entry.cell}]={values[at]}")
      }

      Console.print(line)
    }
  }
}
