// Two uses of the package: forecasting a well's water level, and finding an oven's best setting in
// few bakes.

import math { tau }
import random
import surfaces { Kernel, Observation, Prediction }

fn main() {
  forecast_water_level()
  Console.print("")
  find_best_bake()
}

// The level sinks over the years, and rises each spring. It was read on 30 odd days in five years.
fn forecast_water_level() {
  var rng = random.new(7)
  readings = List.filled_by(30, _ => {
    month = 60.0 * rng.float()
    level = 20.0 - 0.05 * month + 1.5 * (tau * month / 12.0).sin()
    Observation { location: [month], value: level + 0.4 * rng.normal() }
  })

  // A year is known to be 12 months. The other scales are left for tuning to find.
  yearly = Kernel.periodic(12.0).fixing(:period)
  surface = surfaces.fit(readings, Kernel.linear(center: [30.0]).plus(yearly))
  Console.print("Water level, in meters")
  for part in surface.kernel.parts() { Console.print("  {part}") }
  Console.print(
    "  noise {surface.noise.to_fixed(2)}, stabilizing noise {surface.jitter_deviation()}"
  )

  months: List<List<F64>> = List.filled_by(13, i => [60.0 + F64(i)])
  [trend, season] = surface.contributions(months) else panic("the kernel has two parts")
  Console.print("Each level is {surface.baseline().to_fixed(2)}, plus the trend and the season.")
  Console.print(row(["month", "level", "trend", "season"]))
  for i, level in surface.predict_all(months) {
    means = [level, trend.predictions[i], season.predictions[i]].map(part => part.mean.to_fixed(2))
    Console.print(row(["{months[i][0]}"] + means) + band(level))
  }
}

fn row(cells: [Text]) -> Text { cells.map(cell => cell.pad_start(9)).join("") }

// Draws the mean and two deviations on each side of it, on a scale from 14 to 20 meters.
fn band(level: Prediction) -> Text {
  (low, high) = (level.mean - 2.0 * level.deviation(), level.mean + 2.0 * level.deviation())
  (left, middle, right) = (column(low), column(level.mean), column(high))
  " ".repeat(left) + "-".repeat(middle - left) + "o" + "-".repeat(right - middle)
}

fn column(meters: F64) -> Int { ((meters - 14.0) * 8.0).round().to_int_clamped(0, 48) }

// Each bake takes an afternoon, so there's no time to try all 441 settings.
fn find_best_bake() {
  var untried: List<List<F64>> =
    List.filled_by(21 * 21, i => { [150.0 + 5.0 * F64(i / 21), 20.0 + 2.0 * F64(i % 21)] })

  // A few bakes are too few to tune on, so the first ones are spread out by a kernel that's
  // guessed.
  kernel = Kernel.smooth_per_axis([30.0, 12.0], amplitude: 3.0)
  var bakes = List<Observation>()
  Console.print("Baking")
  Console.print(row(["bake", "goal", "degrees", "minutes", "rating"]))
  for number in 1..=14 {
    goal: surfaces.Goal = if number <= 9 { :explore } else { :maximize }
    surface = if goal == :explore {
      surfaces.condition(bakes, kernel, noise: 0.0)
    } else {
      surfaces.fit(bakes, kernel, noise: 0.0)
    }

    setting = untried.remove(surface.suggest(untried, goal).index)
    rating = bake(setting[0], setting[1])
    Console.print(row(["{number}", goal.name, "{setting[0]}", "{setting[1]}", rating.to_fixed(1)]))
    bakes.push(Observation { location: setting, value: rating })
  }

  best = bakes.max_by(observation => observation.value) else panic("there were bakes")
  Console.print("The best was {best.location[0]} degrees for {best.location[1]} minutes.")
}

// Rates a loaf out of 10. This stands for the costly measurement.
fn bake(degrees: F64, minutes: F64) -> F64 {
  (heat, time) = ((degrees - 215.0) / 45.0, (minutes - 34.0) / 18.0)
  10.0 * (-heat * heat - time * time - 0.8 * heat * time).exp()
}
