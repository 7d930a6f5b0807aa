// The fluids that a cell holds. A cell with none of them is solid rock.
pub table Fluids | has_oil: Bool | has_gas: Bool | has_water: Bool {
  rock           | false         | false         | false
  oil            | true          | false         | false
  gas            | false         | true          | false
  oil_gas        | true          | true          | false
  water          | false         | false         | true
  oil_water      | true          | false         | true
  gas_water      | false         | true          | true
  oil_gas_water  | true          | true          | true
}

internal const mix_count = 8

pub fn Fluids.present(oil: Bool, gas: Bool, water: Bool) -> Fluids {
  claim result.has_oil == oil and result.has_gas == gas and result.has_water == water

  Fluids.all[Int(oil) + 2 * Int(gas) + 4 * Int(water)]
}
