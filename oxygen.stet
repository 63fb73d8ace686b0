// How many aerators a dissolved-oxygen reading calls for.

pub type MgPerLiter = Decimal(2)

// Even water under pure oxygen holds only about 70 mg/L, so a number outside this range is a fault
// in the probe.
pub type Oxygen = MgPerLiter where 0 <= it <= 100

pub data Thresholds {
  critical: Oxygen,  // At or below this, every aerator is called for.
  low: Oxygen,       // Below this, at least one is.
  high: Oxygen,      // Above this, aerators stop.
}

internal fn Thresholds.are_in_order(self) -> Bool { @critical < @low < @high }

internal fn Thresholds.is_critical(self, reading: Oxygen?) -> Bool {
  reading is some(oxygen) and oxygen <= @critical
}

// The first aerator is called for just below the low threshold and the last at the critical one,
// with the others spaced evenly between them.
internal fn Thresholds.aerators_for(self, oxygen: Oxygen, installed: Size) -> Size {
  require @are_in_order(), installed >= 1

  claim (result == 0) == (oxygen >= @low)
  claim result <= installed
  claim if oxygen <= @critical { result == installed }

  // More than k aerators are called for once oxygen has fallen k of the even steps.
  claim if oxygen < @low {
    every k in 0..installed {
      (result > k)
        == ((@low.units - oxygen.units) * (installed - 1) >= (@low.units - @critical.units) * k)
    }
  }

  if oxygen >= @low { return 0 }
  if oxygen <= @critical { return installed }
  fall = @low.units - oxygen.units
  whole_fall = @low.units - @critical.units
  1 + Int(i128(installed - 1) * fall / whole_fall)
}

pub proof fn less_oxygen_never_gets_less_air(
  thresholds: Thresholds,
  lower: Oxygen,
  higher: Oxygen,
  installed: Size,
) {
  require thresholds.are_in_order(), installed >= 1, lower <= higher

  claim thresholds.aerators_for(lower, installed) >= thresholds.aerators_for(higher, installed)
}
