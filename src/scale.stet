// How the grid samples space and time, and the rule that keeps the two in a stable ratio.

// Lengths and speeds are whole numbers, so the rule is decided with no rounding. These ranges keep
// its arithmetic within an Int.
pub type Millimeters = Int where 1 <= it <= 1_000_000_000
pub type MillimetersPerSecond = Int where 1 <= it <= 1_000_000_000
pub type StepsPerSecond = Int where 1 <= it <= 2_000_000_000

// The Courant condition in three dimensions: sound crosses at most 1/√3 of a cell in a step.
spec fn is_stable(cell: Int, speed: Int, rate: Int) -> Bool {
  3 * speed * speed <= (rate * cell) * (rate * cell)
}

// Sound crosses at least 1/5 of a cell in a step. With less, the small terms that keep rounding
// errors from growing are lost in the rounding themselves.
pub spec fn is_steady(cell: Int, speed: Int, rate: Int) -> Bool { rate * cell <= 5 * speed }

pub type Scale {
  pub readonly cell: Millimeters,
  pub readonly speed: MillimetersPerSecond,
  pub readonly rate: StepsPerSecond,
}
  claim is_stable(@cell, @speed, @rate)
  // Sound never outruns the grid, which passes a disturbance on by one cell in each step.
  claim @speed < @rate * @cell

pub data Unstable { lowest_rate: StepsPerSecond }

pub fn lowest_stable_rate(cell: Millimeters, speed: MillimetersPerSecond) -> StepsPerSecond {
  claim is_stable(cell, speed, result)
  claim not is_stable(cell, speed, result - 1)

  (3 * speed * speed - 1).isqrt() / cell + 1
}

pub fn Scale.new(cell: Millimeters, speed: MillimetersPerSecond, rate: StepsPerSecond) -> Scale {
  claim succeeds == is_stable(cell, speed, rate)
  claim if succeeds {
    result.cell == cell and result.speed == speed and result.rate == rate
  }

  lowest_rate = lowest_stable_rate(cell, speed)
  if rate < lowest_rate { fail Unstable { lowest_rate } }
  Scale { cell, speed, rate }
}

// The square of the Courant number, which is how strongly a cell is pulled toward its neighbors.
pub fn Scale.coupling(self) -> F32 {
  claim 0.0 < result and 3.0 * F64(result) < 1.0

  courant = F64(@speed) / F64(@rate * @cell)

  // A ratio that's barely stable could round to above 1/3, and the grid's leak needs room too.
  min(F32(courant * courant), 0.33333)
}

pub fn Scale.highest_steady_rate(self) -> Int {
  claim every rate: Int { is_steady(@cell, @speed, rate) == (rate <= result) }

  5 * @speed / @cell
}

pub fn Scale.cell_meters(self) -> F64 { F64(@cell) / 1000.0 }

// The frequency, in hertz, of the wave that's `cells` long.
pub fn Scale.frequency_of_wavelength(self, cells: Int) -> F64 {
  F64(@speed) / (F64(@cell) * F64(cells))
}

pub fn Scale.seconds(self, steps: Int) -> F64 { F64(steps) / F64(@rate) }
