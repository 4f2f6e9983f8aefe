// The observations and the small helpers that several files of tests share.

import random
import ./kernel { Kernel }
import ./observations { Observation }

// The tolerance is relative for large numbers, and absolute for small ones.
pub fn agree(actual: F64, expected: F64, tolerance: F64 = 1e-9) -> Bool {
  actual.is_near(expected, tolerance * max(1.0, expected.abs()))
}

pub fn values_of(kernel: Kernel) -> List<F64> { kernel.scales().map(scale => scale.value) }

// Makes exact observations along one axis, from pairs of a position and a value.
pub fn on_a_line(pairs: [(F64, F64)]) -> List<Observation> {
  pairs.map(((x, value)) => Observation { location: [x], value })
}

// Makes observations at 0, 1, 2 and so on, which all have this error.
pub fn series(values: [F64], error: F64 = 0.0) -> List<Observation> {
  List.filled_by(values.size, x => Observation { location: [F64(x)], value: values[x], error })
}

// Multiplies the locations by `across`, and the values and their errors by `up`.
pub fn in_units(observations: [Observation], across: F64, up: F64) -> List<Observation> {
  observations.map(reading => Observation {
    location: reading.location.map(x => across * x),
    value: up * reading.value,
    error: up * reading.error,
  })
}

pub fn four_readings() -> List<Observation> { series([10.1, 9.9, 10.05, 9.95]) }

pub fn eight_readings() -> List<Observation> {
  series([20.1, 20.6, 21.0, 20.7, 20.2, 19.6, 19.2, 19.4])
}

pub fn wild_reading(value: F64) -> Observation {
  Observation { location: [1.5], value, error: 1e6 }
}

// These are the six in README.md.
pub fn boreholes() -> List<Observation> {
  holes = [
    (0.0, 0.0, 12.1),
    (100.0, 20.0, 13.0),
    (210.0, 0.0, 14.2),
    (300.0, 40.0, 13.6),
    (40.0, 200.0, 12.4),
    (260.0, 180.0, 14.0),
  ]

  holes.map(((x, y, value)) => Observation { location: [x, y], value })
}

// One week of daily values, three times over.
pub fn three_weeks() -> List<Observation> {
  week = [10.0, 12.3, 12.9, 11.3, 8.7, 7.1, 7.7]
  series(List.filled_by(21, day => week[day % 7]))
}

// These are the sixteen days in README.md's first example.
pub fn sales() -> List<Observation> {
  on_a_line([
    (0.0, 20.3),
    (1.0, 22.9),
    (3.0, 22.8),
    (5.0, 19.5),
    (8.0, 26.1),
    (9.0, 26.8),
    (11.0, 24.3),
    (13.0, 24.2),
    (14.0, 27.1),
    (16.0, 31.1),
    (18.0, 27.5),
    (19.0, 26.7),
    (22.0, 33.5),
    (24.0, 33.1),
    (25.0, 31.4),
    (27.0, 31.0),
  ])
}

pub fn eight_sales() -> List<Observation> { copy sales()[..8] }

pub fn fixed_kernel() -> Kernel { Kernel.smooth(2.0, 1.0).fixing(:length).fixing(:amplitude) }

// Noisy samples of a wave with a period of 2 pi, at scattered places between 0 and 10.
pub fn noisy_wave(count: Size, noise: F64) -> List<Observation> {
  var rng = random.new(1)
  List.filled_by(count, _ => {
    x = 10.0 * rng.float()
    Observation { location: [x], value: x.sin() + noise * rng.normal() }
  })
}
