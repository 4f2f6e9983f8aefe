// Runs each call on far more data than costly measurements usually give, and prints the times.

import math { tau }
import random
import surfaces { Kernel, Observation }

const noise = 0.1

fn main() -> u8 {
  kernel =
    Kernel.smooth_per_axis([1.0, 1.0]).plus(Kernel.periodic(0.12).along([0])).plus(Kernel.linear())

  var started = Clock.monotonic()
  tuned = surfaces.fit(measure(300), kernel)
  tuning_ms = (Clock.monotonic() - started).ms()
  report("tuned on 300 observations", edit started)

  surface = surfaces.condition(measure(4000), tuned.kernel, tuned.noise)
  report("conditioned on 4,000", edit started)

  grid: List<List<F64>> = List.filled_by(2500, i => [F64(i / 50) / 49.0, F64(i % 50) / 49.0])
  predictions = surface.predict_all(grid)
  report("predicted 2,500", edit started)

  contributions = surface.contributions(grid)
  report("split them into parts", edit started)

  suggestion = surface.suggest(grid, :maximize)
  report("suggested one of them", edit started)

  for i, prediction in predictions {
    total = surface.baseline() + contributions.sum(part => part.predictions[i].mean)
    if not (prediction.mean.is_near(truth(grid[i]), noise)
        and prediction.mean.is_near(total, 1e-8)) {
      Log.line("the prediction at point {i} is {prediction.mean}, and its parts add up to {total}")
      return 1
    }
  }

  if grid.any(location => truth(location) > truth(suggestion.location) + noise) {
    Log.line("suggestion {suggestion.index} is far below the peak")
    return 1
  }

  if is_blend_sound(kernel, tuning_ms) { 0 } else { 1 }
}

fn is_blend_sound(kernel: Kernel, tuning_ms: Int) -> Bool {
  var started = Clock.monotonic()
  blended = surfaces.blend(measure(300), kernel)
  blending_ms = (Clock.monotonic() - started).ms()
  report("blended 300 observations", edit started)
  if blending_ms > max(10 * tuning_ms, 1000) {
    Log.line("blending took over ten times as long as tuning")
    return false
  }

  grid: List<List<F64>> = List.filled_by(400, i => [F64(i / 20) / 19.0, F64(i % 20) / 19.0])
  predictions = blended.predict_all(grid)
  report("predicted 400 by its {blended.members.size} members", edit started)

  contributions = blended.contributions(grid)
  report("split them into parts", edit started)

  suggestion = blended.suggest(grid, :maximize)
  report("suggested one of them", edit started)

  for i, prediction in predictions {
    total = blended.baseline() + contributions.sum(part => part.predictions[i].mean)
    if not (prediction.mean.is_near(truth(grid[i]), 2.0 * noise) and prediction.mean == total) {
      Log.line("the blend at point {i} is {prediction.mean}, and its parts add up to {total}")
      return false
    }
  }

  if grid.any(location => truth(location) > truth(suggestion.location) + noise) {
    Log.line("the blend's suggestion {suggestion.index} is far below the peak")
    return false
  }

  true
}

fn truth(at: [F64]) -> F64 {
  (5.0 * at[0]).sin() * (4.0 * at[1]).cos() + 0.5 * (tau * at[0] / 0.1).sin() + 2.0 * at[1]
}

fn measure(count: Size) -> List<Observation> {
  var rng = random.new(count)
  List.filled_by(count, _ => {
    location: List<F64> = [rng.float(), rng.float()]
    Observation { value: truth(location) + noise * rng.normal(), location }
  })
}

fn report(work: Str, edit started: MonotonicTime) {
  now = Clock.monotonic()
  Console.print("{work} in {(now - started).ms()} ms")
  started = now
}
