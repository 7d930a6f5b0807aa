fn changes_per_thousand(before: [Fluids], after: [Fluids]) -> Int {
  List.filled_by(before.size, cell => Int(before[cell] != after[cell])).sum() * 1000 / before.size
}

test "the field has the rock and the changes that it's meant to" {
  var field = Field.new(100)
  expect 19 <= field.fluids.count(each => each == :rock) * 100 / field.fluids.size <= 21

  // A front is as thick in a small field, so this one has five times the full size's 1 in 200.
  start = copy field.fluids
  field.move_fronts(1)
  expect 22 <= changes_per_thousand(start, field.fluids) <= 28

  moved = copy field.fluids
  field.cross_bubble_point()
  expect 170 <= changes_per_thousand(moved, field.fluids) <= 230
}
