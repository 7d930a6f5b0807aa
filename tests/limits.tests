// Mistakes by a caller that README.md says the package can't notice.

import ../black_oil { pressure }
import ./helpers { update }
import ./samples { traded_row_processes }

test "a message from an earlier pass is accepted, and sets the copy back" {
  var (left, right) = traded_row_processes()
  first = left.pack_unknown(1, pressure)
  expect first.values == [20.0]

  left.values[1] = 25.0
  right.unpack_unknown(left.pack_unknown(1, pressure), pressure)
  expect right.values == [30.0, 31.0, 25.0, 0.3, 21.0]

  right.unpack_unknown(first, pressure)
  expect right.values == [30.0, 31.0, 20.0, 0.3, 21.0]
}

test "after a wrong notice is put right, copies hold defaults until whole records are traded" {
  var (left, right) = traded_row_processes()
  update(edit right, [:rock, :oil], left.local.notice_for(1, [:water, :rock]))
  pressures = left.pack_unknown(1, pressure)
  expect right.unpack_unknown(pressures, pressure) fails :different_fluids(0, 1)

  update(edit right, [:rock, :oil], left.local.notice_for(1, [:water, :oil_water]))
  right.unpack_unknown(pressures, pressure)
  expect right.values == [30.0, 31.0, 20.0, 0.05, 80.0]

  right.unpack(left.pack(1))
  expect right.values == [30.0, 31.0, 20.0, 0.3, 21.0]
}

test "fluids that aren't in the order of the owned cells are accepted, and lose owned values" {
  var (left, right) = traded_row_processes()
  expect right.local.owned_cells() == [3, 2]

  update(edit right, [:oil, :rock], left.local.notice_for(1, [:water, :oil_water]))
  expect right.values == [200.0, 80.0, 20.0, 0.3, 21.0]
}
