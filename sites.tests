// Which locations make a site, and that readings far from one don't hide it.

import ./surfaces { Kernel, Observation, blend, fit }

fn row(start: F64, count: Size) -> List<List<F64>> { List.filled_by(count, i => [start + F64(i)]) }

test "evenly spread locations have no site, even if they're repeated" {
  count = each(1, 2, 5, 30)
  expect find(row(0.0, count), [0]).is_empty()
  expect find(List.filled(5, row(0.0, count)).flatten(), [0]).is_empty()
}

test "a site's share is that of the other places which are in it, and in no smaller one" {
  expect find(row(0.0, 9) + [[1000.0]], [0]) == [Site { span: 5.0, count: 9, share: 8.0 / 9.0 }]

  nested = find(row(0.0, 5) + row(100.0, 5) + [[-1e6]], [0])
  expect nested.map(site => (site.count, site.share)) == [(5, 0.4), (10, 0.5)]
}

test "a site takes four locations, and only goes by the axes that are asked about" {
  expect find(row(0.0, 3) + [[1000.0]], [0]).is_empty()

  locations: List<List<F64>> = row(0.0, 4).map(x => x + x) + [[1000.0, 4.0]]
  expect find(locations, [0]).size == 1 and find(locations, [0, 1]).size == 1
  expect find(locations, [1]).is_empty() and find(locations, []).is_empty()
}

// Returns 25 readings on a grid, which are `step` apart.
fn grid(step: F64) -> List<Observation> {
  List.filled_by(25, n => {
    (i, j) = (F64(n / 5), F64(n % 5))
    value = (10.0 * (10.0 + i.sin() + j.cos())).round() / 10.0
    Observation { location: [i * step, j * step], value }
  })
}

test "one distant reading doesn't hide a site when the length is left out, in any units" {
  unit = each(1.0, 100.0, 100_000.0)
  (east, error) = each((3.0, 0.0), (1.0, 0.0), (3.0, 1e6))
  distant = Observation { location: [east * unit, 0.0], value: 10.0, error }
  observations = grid(0.001 * unit) + [distant]
  tuned = fit(observations, Kernel.smooth())
  if east == 3.0 and error == 0.0 {
    expect tuned.log_likelihood > 3.5
    expect (tuned.kernel.scales()[1].value / (0.002266 * unit)).is_near(1.0, 0.02)
  }

  location = [0.0015 * unit, 0.0005 * unit]
  for answer in [tuned.predict(location), blend(observations, Kernel.smooth()).predict(location)] {
    expect answer.mean.is_near(11.85, 0.03) and 0.015 < answer.deviation() < 0.08
  }
}
