// Checks that a blend of a handful of observations is honest, and isn't merely wide.

import math { tau }
import random { Rng }
import surfaces { Kernel, Observation, Prediction }

const trial_count = 200
const probe_count = 36

// A survey is of a smooth surface on the unit square. Sales are a trend and a weekly pattern.
table Kind      | noise: F64 | is_noise_given: Bool {
  exact_survey  | 0.0        | true
  quiet_survey  | 0.1        | false
  noisy_survey  | 0.5        | false
  stated_survey | 0.5        | true
  sales         | 1.0        | false
}

fn main() -> u8 {
  var is_passing = true
  for kind in Kind.all {
    for count in [5, 10, 20] {
      if not is_honest(kind, Size(count)) { is_passing = false }
    }
  }

  if is_passing { 0 } else { 1 }
}

fn is_honest(kind: Kind, count: Size) -> Bool {
  var rng = random.stream(count, Int(kind)), blended = Tally {}, tuned = Tally {}
  noise: F64? = if kind.is_noise_given { kind.noise } else { none }
  for _ in 0..trial_count {
    Truth { kernel, locations, heights } = if kind == :sales {
      draw_sales(count, edit rng)
    } else {
      draw_survey(count, edit rng)
    }

    observations = List.filled_by(count, i => {
      Observation { location: locations[i], value: heights[i] + kind.noise * rng.normal() }
    })

    probes = locations[count..]
    blended.add(surfaces.blend(observations, kernel, noise).predict_all(probes), heights[count..])
    tuned.add(surfaces.fit(observations, kernel, noise).predict_all(probes), heights[count..])
  }

  width = blended.average_deviation() / blended.error()
  error = blended.error() / tuned.error()
  Console.print(
    "{kind.name}, {count}: covered {blended.percent().to_fixed(1)}% "
      + "(tuning {tuned.percent().to_fixed(1)}%), deviation {width.to_fixed(2)} of the error, "
      + "error {error.to_fixed(2)} of tuning's"
  )

  blended.percent() >= 85.0 and width <= 1.5 and error <= 1.2
}

// The first locations are observed, and the rest are where the predictions are checked.
type Truth { kernel: Kernel, locations: List<List<F64>>, heights: List<F64> }

// The surface has an amplitude of 1 and a length of 0.35. It's drawn by a Cholesky factor.
fn draw_survey(count: Size, edit rng: Rng) -> Truth {
  locations: List<List<F64>> = List.filled_by(count + probe_count, _ => [rng.float(), rng.float()])
  var rows = List<List<F64>>()
  for at in locations {
    var row = List<F64>()
    for j, above in rows {
      distance = (at[0] - locations[j][0]).hypot(at[1] - locations[j][1])
      covariance = (-0.5 * (distance / 0.35).powi(2)).exp()
      row.push((covariance - math.dot(row, above[..j])) / above[j])
    }

    row.push((1.0 + 1e-12 - math.dot(row, row)).sqrt())
    rows.push(row)
  }

  normals = rows.map(_ => rng.normal())
  heights = rows.map(row => math.dot(row, normals[..row.size]))
  Truth { kernel: Kernel.smooth_per_axis([1.0, 1.0]), locations, heights }
}

fn draw_sales(count: Size, edit rng: Rng) -> Truth {
  phase = tau * rng.float()
  days = List.filled_by(count, _ => 28.0 * rng.float()) + List.filled_by(probe_count, d => F64(d))
  Truth {
    kernel: Kernel.linear(center: [14.0]).plus(Kernel.periodic(7.0).fixing(:period)),
    locations: days.map(day => [day]),
    heights: days.map(day => 20.0 + 0.3 * day + 3.0 * (tau * day / 7.0 + phase).sin()),
  }
}

type Tally { count: Int = 0, covered: Int = 0, deviations: F64 = 0.0, squared_errors: F64 = 0.0 }

fn Tally.add(edit self, predictions: [Prediction], heights: [F64]) {
  for i, prediction in predictions {
    @count += 1
    if prediction.mean.is_near(heights[i], 2.0 * prediction.deviation()) { @covered += 1 }
    @deviations += prediction.deviation()
    @squared_errors += (prediction.mean - heights[i]).powi(2)
  }
}

fn Tally.percent(self) -> F64 { 100.0 * F64(@covered) / F64(@count) }

fn Tally.average_deviation(self) -> F64 { @deviations / F64(@count) }

fn Tally.error(self) -> F64 { (@squared_errors / F64(@count)).sqrt() }
