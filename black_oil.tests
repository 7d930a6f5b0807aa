fn record(fluids: Fluids) -> List<u32> { schema().unknowns(fluids) }

test record {
  :rock          => []
  :water         => [pressure]
  :oil           => [pressure, dissolved_gas]
  :gas           => [pressure, vaporized_oil]
  :oil_gas       => [pressure, gas_saturation]
  :oil_water     => [pressure, water_saturation, dissolved_gas]
  :gas_water     => [pressure, water_saturation, vaporized_oil]
  :oil_gas_water => [pressure, water_saturation, gas_saturation]
}
