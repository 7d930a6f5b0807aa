test "rock has no unknowns, whatever the caller's rule says" {
  schema = Schema.new(3, (_, _) => true)
  expect schema.width(:rock) == 0 and schema.position(:rock, each(0..3)) is none
  expect schema.width(:water) == 3
}

test "a record closes up around the unknowns that it doesn't need" {
  schema = Schema.new(300, (fluids, unknown) => fluids.has_gas or unknown % 100 == 99)
  expect schema.unknowns(:oil) == [99, 199, 299]
  expect schema.position(:oil, 299) == 2 and schema.position(:oil, 298) is none
  expect schema.position(Fluids.present(oil: true, gas: true, water: false), 299) == 299
}
