// A ready-made schema for the black-oil model, in which gas can dissolve in oil and oil can
// vaporize into gas.

pub module

import ./cellpack { Fluids, Schema }

pub const pressure = 0
pub const water_saturation = 1
pub const gas_saturation = 2
pub const dissolved_gas = 3  // Often written Rs.
pub const vaporized_oil = 4  // Often written Rv.

pub const unknown_count = 5

pub fn schema() -> Schema { Schema.new(unknown_count, needs) }

// Saturations add up to 1, so one fluid's is left out: oil's if there is any, and otherwise gas's.
// Where oil and gas are both present each is saturated with the other, so pressure fixes Rs and Rv.
fn needs(fluids: Fluids, unknown: Int) -> Bool {
  match unknown {
    black_oil.pressure => true
    black_oil.water_saturation => fluids.has_water and (fluids.has_oil or fluids.has_gas)
    black_oil.gas_saturation => fluids.has_gas and fluids.has_oil
    black_oil.dissolved_gas => fluids.has_oil and not fluids.has_gas
    black_oil.vaporized_oil => fluids.has_gas and not fluids.has_oil
    else => panic("a schema only asks about its own unknowns")
  }
}
