import ./fluids { Fluids, mix_count }

// Says which unknowns a cell needs for each mix of fluids. Unknowns are numbered from 0, and a
// cell's record has the ones that it needs in rising order.
pub type Schema {
  pub readonly unknown_count: Size,
  records: List<List<u32>>,                // For each mix of fluids, the unknown at each position.
  positions: List<[Position; mix_count]>,  // For each unknown, its position for each mix of fluids.
} where records.size == mix_count and positions.size == unknown_count
  claim @records[Int(Fluids.rock)].is_empty()
  claim every record in @records { is_rising(record, @unknown_count) }
  // The two tables agree.
  claim every mix, record in @records { has_column(@positions, mix, record) }

// A lookup tests this faster than it does an optional.
type Position = Int where absent <= it < 1 << 32

const absent = -1

// Asks `needs` about each unknown for each mix of fluids. It's never asked about rock.
pub fn Schema.new(unknown_count: u32, needs: fn(Fluids, Int) -> Bool) -> Schema {
  claim result.width(:rock) == 0
  claim result.unknown_count == unknown_count
  claim every fluids: Fluids {
    every unknown in 0..unknown_count {
      result.needs(fluids, unknown) == (fluids is not :rock and needs(fluids, unknown))
    }
  }

  var positions = List<[Position; mix_count]>.filled(unknown_count, [absent; mix_count])
  var records = List<List<u32>>()
  for mix, fluids in Fluids.all {
    invariant records.size == mix and positions.size == unknown_count
    invariant mix == 0 or records[0].is_empty()

    invariant every row in positions {
      every later in mix..mix_count { row[later] == absent }
    }

    invariant every done in 1..mix {
      every unknown in 0..unknown_count {
        records[done].has(u32(unknown)) == needs(Fluids.all[done], unknown)
      }
    }

    var record = List<u32>()
    for unknown in 0..unknown_count {
      invariant is_rising(record, unknown) and has_column(positions, mix, record)
      invariant every done, each in records { has_column(positions, done, each) }

      invariant every other in 0..unknown {
        (positions[other][mix] != absent) == (mix > 0 and needs(fluids, other))
      }

      if fluids is not :rock and needs(fluids, unknown) {
        positions[unknown][mix] = record.size
        record.push(u32(unknown))
      }
    }

    records.push(record)
  }

  Schema { unknown_count, records, positions }
}

// The unknowns in the record of a cell with these fluids, in order.
pub fn Schema.unknowns(self, fluids: Fluids) -> [u32] {
  claim is_rising(result, @unknown_count)

  @records[Int(fluids)]
}

// The number of values in the record of a cell with these fluids.
pub fn Schema.width(self, fluids: Fluids) -> Size { @unknowns(fluids).size }

// Where an unknown is within such a record, or none if these fluids don't need it.
pub fn Schema.position(self, fluids: Fluids, unknown: Int) -> u32? {
  require 0 <= unknown < @unknown_count
  claim (result is not none) == @needs(fluids, unknown)
  claim if result is some(at) { at < @width(fluids) and @unknowns(fluids)[at] == unknown }

  u32(try @offset_from(0, fluids, unknown))
}

// The same for a record that starts at `start`.
internal inline fn Schema.offset_from(self, start: Size, fluids: Fluids, unknown: Int) -> Int? {
  claim (result is not none) == @needs(fluids, unknown)
  claim if result is some(at) {
    0 <= at - start < @width(fluids) and @unknowns(fluids)[at - start] == unknown
  }

  position = @positions[unknown][Int(fluids)]
  if position < 0 { none } else { start + position }
}

pub spec fn Schema.needs(self, fluids: Fluids, unknown: Int) -> Bool {
  any each in @unknowns(fluids) { each == unknown }
}

spec fn is_rising(record: [u32], limit: Int) -> Bool {
  every j, later in record {
    later < limit and every i in 0..j { record[i] < later }
  }
}

// Whether one mix's positions are just those of this record.
spec fn has_column(positions: [[Position; mix_count]], mix: Int, record: [u32]) -> Bool {
  0 <= mix < mix_count
    and (every at, unknown in record { unknown < positions.size and positions[unknown][mix] == at })
    and every unknown, row in positions {
      row[mix] == absent or (0 <= row[mix] < record.size and record[row[mix]] == unknown)
    }
}
