// How each refusal reads.

import cellpack { Layout, Mesh, Problem }
import ../black_oil
import ./helpers { defaults }
import ./samples { row, wet_row }

fn text_of<R>(call: fn() -> R fails Problem) -> Text? {
  _ = call() catch problem { return describe(problem) }
  none
}

test "a mesh's refusals say what was wrong" {
  expect text_of(() => Mesh.new(1 << 32))
    == "a model needs fewer than 2^32 cells, counting their copies"

  var mesh = Mesh.box(4, 1, 1)
  expect text_of(() => mesh.connect(0, 4)) == "the mesh has no cell 4"
}

fn row_owned_by(owners: [u32]) -> Layout {
  Layout.new(Mesh.box(4, 1, 1), owners, 2, black_oil.schema(), wet_row().fluids)
}

test "so do a layout's and a remap's" {
  expect text_of(() => row_owned_by([0, 0, 1])) == "there are 3 owners for 4 cells"
  expect text_of(() => row_owned_by([0, 0, 1, 2]))
    == "cell 3 is owned by a partition that doesn't exist"
  expect text_of(() => row([:water, :oil_water, :oil])) == "there are fluids for 3 cells, and not 4"

  var layout = wet_row(), values = List.filled(11, 0.0)
  expect text_of(() => layout.refresh_copies(edit values[..10]))
    == "the vector has 10 values, and not 11"

  remap = layout.update(layout.fluids)
  expect text_of(() => remap.apply(edit values, defaults[..4]))
    == "there are 4 defaults for 5 unknowns"
}

fn describe(problem: Problem) -> Text { "{problem}" }

test describe {
  :not_a_neighbor(3)          => "partition 3 isn't a neighbor"
  :wrong_receiver(2, 0)       => "partition 2 sent this to partition 0"
  :missing_notice(2)          => "there's no notice from partition 2"
  :repeated_notice(2)         => "there's more than one notice from partition 2"
  :wrong_cells_sent(0, 3, 2)  => "partition 0 sent fluids for 3 cells, and not 2"
  :wrong_values_sent(0, 3, 2) => "partition 0 sent 3 values, and not 2"
  :wrong_unknown(0, 3, 1)     => "partition 0 sent unknown 3, and not 1"
  :different_fluids(0, 1)     => "partition 0 has other fluids in cell 1, so one side has missed an update"
}
