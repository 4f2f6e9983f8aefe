const long_walk = Effort { sweeps: 5000, calls: 1_000_000 }

fn average(points: [List<F64>], measure: fn([F64]) -> F64) -> F64 {
  points.sum(point => measure(point)) / F64(points.size)
}

// The first coordinate is 3 ± 1, and the second is within `gap` of the first.
fn ridge(point: [F64], gap: F64) -> F64 {
  -0.5 * ((point[0] - 3.0).powi(2) + ((point[1] - point[0]) / gap).powi(2))
}

test "the points have the density's mean, variance and correlation" {
  points = walk([0.0, 0.0], long_walk, u64(each(0..3)), point => ridge(point, 1.0))
  expect points.size == 5000
  expect average(points, point => point[0]).is_near(3.0, 0.15)
  expect average(points, point => (point[0] - 3.0).powi(2)).is_near(1.0, 0.15)
  expect average(points, point => (point[1] - point[0]).powi(2)).is_near(1.0, 0.1)
}

test "a density that's far narrower than the window is sampled too" {
  points = walk([0.0], long_walk, 0, point => -0.5 * (point[0] / 1e-9).powi(2))
  expect average(points, point => (point[0] / 1e-9).powi(2)).is_near(1.0, 0.1)
}

test "a walk never goes where there's no density" {
  nothing = each(-F64.infinity(), F64.nan())
  points = walk([0.5], long_walk, 0, point => if 0.0 < point[0] < 1.0 { 0.0 } else { nothing })
  expect points.all(point => 0.0 < point[0] < 1.0)
  expect average(points, point => point[0]).is_near(0.5, 0.02)
  expect walk([0.5], Effort { sweeps: 2, calls: 999 }, 0, _ => nothing) == [[0.5], [0.5]]
}

test "a walk ends with the sweep that uses up its calls" {
  // On a flat density every first try is taken, so a sweep takes a call for each coordinate.
  expect walk([0.0, 0.0], Effort { sweeps: 100, calls: 10 }, 0, _ => 0.0).size == 5
}

test "walks from nearby starts meet, and another seed gives another walk" {
  effort = Effort { sweeps: 20, calls: 1_000_000 }
  [first, nearby, reseeded] = [(3.0, 0), (3.01, 0), (3.0, 1)].map(((start, seed)) => {
    walk([start, start], effort, u64(seed), point => ridge(point, 0.5))[19]
  }) else panic("there are three walks")

  expect first == nearby and first != reseeded
}

test "a range cuts the density off, and a narrow one costs no more calls" {
  half = walk([3.0], long_walk, 0, point => -0.5 * (point[0] - 3.0).powi(2), [Range { low: 3.0 }])
  expect half.all(point => point[0] > 3.0) and average(half, point => point[0]).is_near(3.8, 0.05)

  effort = Effort { sweeps: 5000, calls: 5001 }
  narrow = walk([0.0], effort, 0, _ => 0.0, [Range { low: 0.0, high: 1e-9 }])
  expect narrow.size == 5000 and narrow.all(point => 0.0 < point[0] < 1e-9)
  expect average(narrow, point => point[0] / 1e-9).is_near(0.5, 0.02)
}
