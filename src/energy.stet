// Energy that's summed exactly, and rounded only to print it.

const microjoules_per_watt_hour = 3_600_000_000

// One recording's microjoules fit in an i128, but ten recordings' may not. So a sum keeps its whole
// watt-hours apart from the microjoules that are left over.
pub data Energy { watt_hours: i128 = 0, microjoules: Int = 0 }
  where 0 <= microjoules < microjoules_per_watt_hour

pub spec fn Energy.in_microjoules(self) -> Int { @watt_hours * 3_600_000_000 + @microjoules }

pub fn Energy.plus(self, microjoules: i128) -> Energy {
  claim result.in_microjoules() == @in_microjoules() + microjoules

  sum = @microjoules + microjoules
  Energy {
    watt_hours: @watt_hours + sum.floor_div(microjoules_per_watt_hour),
    microjoules: Int(sum.floor_mod(microjoules_per_watt_hour)),
  }
}

// A half is rounded up.
pub fn Energy.nearest_watt_hours(self) -> i128 {
  claim -1_800_000_000 < result * 3_600_000_000 - @in_microjoules() <= 1_800_000_000

  if 2 * @microjoules >= microjoules_per_watt_hour { @watt_hours + 1 } else { @watt_hours }
}

test "parts of a watt-hour add up before they're rounded" {
  third = Energy {}.plus(1_200_000_000)
  expect third.nearest_watt_hours() == 0
  expect third.plus(599_999_999).nearest_watt_hours() == 0
  expect third.plus(600_000_000).nearest_watt_hours() == 1
  expect third.plus(6_000_000_000) == Energy { watt_hours: 2 }
}
