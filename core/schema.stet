import ./fluids { Fluids }

// Says which unknowns a cell needs for each mix of fluids. Unknowns are numbered from 0, and a
// cell's record has the ones that it needs in rising order.
pub type Schema { pub readonly unknown_count: Size, shapes: List<Shape> }
  where shapes.size == Fluids.all.size

// The record for one mix of fluids: the unknown at each position, and the position of each unknown.
type Shape { unknowns: List<u32> = [], positions: List<u32?> = [] }

// Asks `needs` about each unknown for each mix of fluids. It's never asked about rock.
pub fn Schema.new(unknown_count: u32, needs: fn(Fluids, Int) -> Bool) -> Schema {
  claim result.width(:rock) == 0

  shapes = Fluids.all.map(fluids => {
    var shape = Shape {}
    for unknown in 0..unknown_count {
      is_needed = fluids is not :rock and needs(fluids, unknown)
      shape.positions.push(if is_needed { u32(shape.unknowns.size) } else { none })
      if is_needed { shape.unknowns.push(u32(unknown)) }
    }

    shape
  })

  Schema { unknown_count, shapes }
}

// The unknowns in the record of a cell with these fluids, in order.
pub fn Schema.unknowns(self, fluids: Fluids) -> [u32] { @shapes[Int(fluids)].unknowns }

// The number of values in the record of a cell with these fluids.
pub fn Schema.width(self, fluids: Fluids) -> Size { @unknowns(fluids).size }

// Where an unknown is within such a record, or none if these fluids don't need it.
pub fn Schema.position(self, fluids: Fluids, unknown: Int) -> u32? {
  require 0 <= unknown < @unknown_count

  @shapes[Int(fluids)].positions[unknown]
}
