// Runs each call on far more data than costly measurements usually give, and prints the times.

import math { tau }
import random
import surfaces { Kernel, Observation }

const noise = 0.1

fn main() -> u8 {
  kernel =
    Kernel.smooth_per_axis([1.0, 1.0]).plus(Kernel.periodic(0.12).along([0])).plus(Kernel.linear())

  var started = Clock.monotonic()
  tuned = surfaces.fit(measure(300), kernel)
  report("tuned on 300 observations", edit started)

  surface = surfaces.condition(measure(4000), tuned.kernel, tuned.noise)
  report("conditioned on 4,000", edit started)

  grid: List<List<F64>> = List.filled_by(2500, i => [F64(i / 50) / 49.0, F64(i % 50) / 49.0])
  predictions = surface.predict_all(grid)
  report("predicted 2,500", edit started)

  contributions = surface.contributions(grid)
  report("split them into parts", edit started)

  suggestion = surface.suggest(grid, :maximize)
  report("suggested one of them", edit started)

  for i, prediction in predictions {
    total = surface.baseline() + contributions.sum(part => part.predictions[i].mean)
    if not (prediction.mean.is_near(truth(grid[i]), noise)
        and prediction.mean.is_near(total, 1e-8)) {
      Log.line("the prediction at point {i} is {prediction.mean}, and its parts add up to {total}")
      return 1
    }
  }

  if grid.any(location => truth(location) > truth(suggestion.location) + noise) {
    Log.line("suggestion {suggestion.index} is far below the peak")
    return 1
  }

  0
}

fn truth(at: [F64]) -> F64 {
  (5.0 * at[0]).sin() * (4.0 * at[1]).cos() + 0.5 * (tau * at[0] / 0.1).sin() + 2.0 * at[1]
}

fn measure(count: Size) -> List<Observation> {
  var rng = random.new(count)
  List.filled_by(count, _ => {
    location: List<F64> = [rng.float(), rng.float()]
    Observation { value: truth(location) + noise * rng.normal(), location }
  })
}

fn report(work: Str, edit started: MonotonicTime) {
  now = Clock.monotonic()
  Console.print("{work} in {(now - started).ms()} ms")
  started = now
}
