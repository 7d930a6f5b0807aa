// Why a call was refused. A refused call changes nothing.
pub type Problem =
  | too_many_cells
  | no_such_cell(Int)
  | no_such_owner(Int)  // This holds the cell.
  // A wrong size holds the size that was given, and then the size that was needed.
  | wrong_owner_count(Size, Size)
  | wrong_fluids_count(Size, Size)
  | wrong_vector_size(Size, Size)
  | wrong_default_count(Size, Size)
  // The rest are for notices and messages. Each holds the other partition first.
  | not_a_neighbor(Int)
  | wrong_receiver(Int, Int)  // Then the partition that it's addressed to.
  | missing_notice(Int)
  | repeated_notice(Int)
  | wrong_cells_sent(Int, Size, Size)
  | wrong_values_sent(Int, Size, Size)
  | different_fluids(Int, Int)    // Then the first cell that they disagree on.
  | wrong_unknown(Int, Int, Int)  // Then the unknown that it sent, and the one that was named.

pub Problem is Shown {
  fn text(self) -> Text {
    match self {
      :too_many_cells => "a model needs fewer than 2^32 cells, counting their copies"
      :no_such_cell(cell) => "the mesh has no cell {cell}"
      :no_such_owner(cell) => "cell {cell} is owned by a partition that doesn't exist"
      :wrong_owner_count(given, needed) => "there are {given} owners for {needed} cells"
      :wrong_fluids_count(given, needed) => "there are fluids for {given} cells, and not {needed}"
      :wrong_vector_size(given, needed) => "the vector has {given} values, and not {needed}"
      :wrong_default_count(given, needed) => "there are {given} defaults for {needed} unknowns"
      :not_a_neighbor(other) => "partition {other} isn't a neighbor"
      :wrong_receiver(sender, receiver) => "partition {sender} sent this to partition {receiver}"
      :missing_notice(sender) => "there's no notice from partition {sender}"
      :repeated_notice(sender) => "there's more than one notice from partition {sender}"
      :wrong_cells_sent(sender, given, needed) => {
        "partition {sender} sent fluids for {given} cells, and not {needed}"
      }
      :wrong_values_sent(sender, given, needed) => {
        "partition {sender} sent {given} values, and not {needed}"
      }
      :different_fluids(sender, cell) => {
        "partition {sender} has other fluids in cell {cell}, so one side has missed an update"
      }
      :wrong_unknown(sender, given, needed) => {
        "partition {sender} sent unknown {given}, and not {needed}"
      }
    }
  }
}
