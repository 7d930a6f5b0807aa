// Why a call was refused. A refused call changes nothing.
pub type Problem = too_many_cells | no_such_cell(Int)

pub Problem is Shown {
  fn text(self) -> Text {
    match self {
      :too_many_cells => "a model needs fewer than 2^32 cells, counting their copies"
      :no_such_cell(cell) => "the mesh has no cell {cell}"
    }
  }
}
