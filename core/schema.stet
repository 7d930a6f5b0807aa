import ./fluids { Fluids, mix_count }

// Says which unknowns a cell needs for each mix of fluids. Unknowns are numbered from 0, and a
// cell's record has the ones that it needs in rising order.
pub type Schema {
  pub readonly unknown_count: Size,
  records: List<List<u32>>,                // For each mix of fluids, the unknown at each position.
  positions: List<[Position; mix_count]>,  // For each unknown, its position for each mix of fluids.
} where records.size == mix_count and positions.size == unknown_count

// A lookup tests this faster than it does an optional.
type Position = Int where absent <= it < 1 << 32

const absent = -1

// Asks `needs` about each unknown for each mix of fluids. It's never asked about rock.
pub fn Schema.new(unknown_count: u32, needs: fn(Fluids, Int) -> Bool) -> Schema {
  claim result.width(:rock) == 0

  var positions = List<[Position; mix_count]>.filled(unknown_count, [absent; mix_count])
  records = Fluids.all.map(fluids => {
    var record = List<u32>()
    for unknown in 0..unknown_count {
      if fluids is not :rock and needs(fluids, unknown) { record.push(u32(unknown)) }
    }

    record
  })

  for mix, record in records {
    for position, unknown in record { positions[unknown][mix] = position }
  }

  Schema { unknown_count, records, positions }
}

// The unknowns in the record of a cell with these fluids, in order.
pub fn Schema.unknowns(self, fluids: Fluids) -> [u32] { @records[Int(fluids)] }

// The number of values in the record of a cell with these fluids.
pub fn Schema.width(self, fluids: Fluids) -> Size { @unknowns(fluids).size }

// Where an unknown is within such a record, or none if these fluids don't need it.
pub fn Schema.position(self, fluids: Fluids, unknown: Int) -> u32? {
  require 0 <= unknown < @unknown_count

  u32(try @offset_from(0, fluids, unknown))
}

// The same for a record that starts at `start`.
internal inline fn Schema.offset_from(self, start: Size, fluids: Fluids, unknown: Int) -> Int? {
  position = @positions[unknown][Int(fluids)]
  if position < 0 { none } else { start + position }
}
