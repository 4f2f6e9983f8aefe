// Which candidates are tied, and which aren't, as a caller sees it.

import ./surfaces { Goal, Kernel, Observation, Surface, condition, fit }
import ./textbook { on_a_line }

fn bowl() -> List<Observation> {
  on_a_line(List.filled_by(11, x => (F64(x), F64((x - 5) * (x - 5)))))
}

// Returns the position that's suggested, of these along one axis.
fn pick(surface: Surface, positions: [F64], goal: Goal) -> F64 {
  candidates: List<List<F64>> = positions.map(x => [x])
  surface.suggest(candidates, goal).location[0]
}

test "mirror images in a bowl are tied" {
  goal = each(Goal.all)
  surface = condition(bowl(), Kernel.smooth(3.0), noise: 0.0)
  expect pick(surface, [0.5, 9.5], goal) == 0.5
  expect pick(surface, [9.5, 0.5], goal) == 9.5
  expect pick(surface, [0.5, 1.5, 4.5, 8.5, 9.5], goal) == if goal == :minimize { 4.5 } else { 0.5 }
}

test "mirror images in a tuned bowl are tied" {
  goal = each(Goal.all)
  surface = fit(bowl(), Kernel.smooth(1.0), noise: 0.0)
  for x in [4.5, 5.5, -2.0, 12.0] { expect pick(surface, [x, 10.0 - x], goal) == x }
}

test "mirror images in a noisy bowl are tied" {
  expect pick(fit(bowl(), Kernel.smooth(1.0), noise: 0.01), [9.5, 0.5], each(Goal.all)) == 9.5
}

test "locations that were measured exactly are tied" {
  observations = on_a_line([(0.0, 1.0), (1.0, 2.0), (2.0, 0.0), (3.0, 1.0), (4.0, 4.0)])
  surface = condition(observations, Kernel.smooth(1.0), noise: 0.0)
  expect pick(surface, [0.0, 1.0, 2.0, 3.0, 4.0], each(Goal.all)) == 0.0
}

test "the four corners of a round bowl are tied, in any order" {
  goal = each(Goal.all)
  observations = List.filled_by(25, i => {
    (x, y) = (F64(i / 5), F64(i % 5))
    Observation { location: [x, y], value: (x - 2.0).powi(2) + (y - 2.0).powi(2) }
  })

  surface = condition(observations, Kernel.smooth(4.0), noise: 0.0)
  var corners: List<List<F64>> = [[0.5, 0.5], [0.5, 3.5], [3.5, 0.5], [3.5, 3.5]]
  for i in 0..3 { corners.swap(i, each(i..4)) }
  expect surface.suggest(corners, goal).index == 0
}

test "small real differences aren't ties" {
  surface = condition(bowl(), Kernel.smooth(3.0), noise: 0.0)
  expect pick(surface, [0.5, 9.501], :explore) == 9.501
  expect pick(surface, [3.0, 4.5], :explore) == 4.5

  single = condition(on_a_line([(0.0, 0.0)]), Kernel.smooth(1.0), noise: 0.0)
  expect pick(single, [1.0, 1.000001], each(Goal.all)) == 1.000001
}
