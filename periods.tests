// Which period `fit` finds, and how the scan looks for it.

import math { tau }
import random { Rng }
import ./fixtures { agree, on_a_line }
import ./surfaces { Observation, fit }
import ./test/drawn/drawing { between }

fn periods_of(surface: Surface) -> List<F64> {
  surface.kernel.scales().filter(scale => scale.kind == :period).map(scale => scale.value)
}

// A pattern about 1 high, on a trend that rises by about `rise` over the observations.
data Season {
  period: F64,
  cycles: F64,
  count: Size,
  noise: F64,
  rise: F64,
  is_winding: Bool,
  is_even: Bool,
}

// Draws one that has several observations in each cycle, some noise, and a mild trend.
fn random_season(edit rng: Rng) -> Season {
  Season {
    period: between(edit rng, 0.01, 1000.0),
    cycles: between(edit rng, 4.0, 8.0),
    count: 36 + rng.below(10),
    noise: between(edit rng, 0.02, 0.1),
    rise: between(edit rng, 0.1, 3.0),
    is_winding: rng.chance(0.5),
    is_even: rng.chance(0.5),
  }
}

fn Season.observe(self, edit rng: Rng) -> List<Observation> {
  (shift, overtone) = (tau * rng.float(), 0.4 * rng.float())
  on_a_line(List.filled_by(@count, i => {
    t = if @is_even { F64(i) / F64(@count) } else { rng.float() }
    angle = tau * @cycles * t + shift
    trend = @rise * if @is_winding { t * t + 0.2 * (5.0 * t).sin() } else { t }
    pattern = angle.sin() + overtone * (2.0 * angle).cos()
    (t * @cycles * @period, trend + pattern + @noise * rng.normal())
  }))
}

// Every scale but the period is left out, as README.md says that it can be.
fn Season.kernel(self, guess: F64) -> Kernel {
  (if @is_winding { Kernel.smooth() } else { Kernel.linear() }).plus(Kernel.periodic(guess))
}

// How many cycles apart two periods drift over the observations.
fn Season.drift(self, a: F64, b: F64) -> F64 { @cycles * (@period / a - @period / b).abs() }

fn Season.expect_found(self, surface: Surface) {
  expect @drift(periods_of(surface)[0], @period) < 0.1
}

fn Season.rough_guess(self, edit rng: Rng) -> F64 { @period * between(edit rng, 0.75, 1.3) }

test "a climb never leaps from one of a period's peaks, which are a cycle apart, to another" (
  seed: u32,
) {
  var rng = random.new(seed)
  season = Season {
    ..random_season(edit rng),
    cycles: between(edit rng, 4.0, 1000.0),
    count: 12,
    is_even: true,
  }

  guess = season.rough_guess(edit rng)
  search = Search { restarts: 0, max_steps: 1 + rng.below(3) }
  surface = fit(season.observe(edit rng), season.kernel(guess), search: search)
  expect season.drift(periods_of(surface)[0], guess) < 0.5 * F64(search.max_steps)
}

// The search is local and can miss, so the tests of whole searches draw from fixed seeds.
test "a rough guess does as well as the true period, however small the known noise" {
  var rng = random.new(each(0..20))
  season = Season {
    ..random_season(edit rng),
    noise: between(edit rng, 1e-6, 1e-2),
    is_winding: false,
  }

  observations = season.observe(edit rng)
  guessed = fit(observations, season.kernel(season.rough_guess(edit rng)), season.noise)
  told = fit(observations, season.kernel(season.period).fixing(:period), season.noise)
  season.expect_found(guessed)
  expect guessed.log_likelihood > told.log_likelihood - 1.0
}

test "a guess within a factor of 1.5 will do for up to 500 cycles, with few observations" {
  var rng = random.new(each(0..4))
  season = Season {
    ..random_season(edit rng),
    cycles: each(30.0, 500.0),
    rise: 0.0,
    is_even: false,
  }

  guess = season.period * each(1.0 / 1.49, 1.49)
  season.expect_found(fit(season.observe(edit rng), Kernel.periodic(guess), search: Search {
    restarts: 1,
  }))
}

test "a season is found on a straight or a winding trend, however strong" {
  var rng = random.new(each(0..20))
  season = Season { ..random_season(edit rng), rise: between(edit rng, 10.0, 1000.0) }
  guess = each(season.period, season.rough_guess(edit rng))
  season.expect_found(fit(season.observe(edit rng), season.kernel(guess)))
}

test "a season is found beside a far stronger one, whether that one's period is fixed or not" {
  var rng = random.new(each(0..6))
  faint = Season { ..random_season(edit rng), cycles: 14.0, count: 60, rise: 0.0, is_even: false }
  (slow, shift) = (faint.period * 30.0 / 7.0, tau * rng.float())
  observations = faint.observe(edit rng).map(observation => {
    strong = 20.0 * (tau * observation.location[0] / slow + shift).sin()
    Observation { ..observation, value: observation.value + strong }
  })

  other = each(Kernel.periodic(slow).fixing(:period), Kernel.periodic(1.2 * slow))
  faint.expect_found(fit(observations, Kernel.periodic(faint.rough_guess(edit rng)).plus(other)))
}

test "a period is found from a rough guess, though the peaks between are many" {
  var rng = random.new(3)
  observations = List.filled_by(30, _ => {
    x = 100.0 * rng.float()
    Observation { location: [x], value: 0.05 * x + (tau * x / 7.0).sin() + 0.1 * rng.normal() }
  })

  kernel = Kernel.periodic(each(5.0, 10.0)).plus(Kernel.linear())
  period = fit(observations, kernel, search: Search { restarts: 1 }).kernel.scales()[1]
  expect period.value.is_near(7.0, 0.03)
}

test "a period is found from a rough guess when the noise is known to be tiny" {
  var rng = random.new(each(1, 2))
  observations = List.filled_by(30, _ => {
    x = 100.0 * rng.float()
    Observation { location: [x], value: 0.05 * x + (tau * x / 7.0).sin() + 0.001 * rng.normal() }
  })

  kernel = Kernel.periodic(each(5.0, 10.0)).plus(Kernel.linear())
  period = fit(observations, kernel, 0.001, search: Search { restarts: 1 }).kernel.scales()[1]
  expect period.value.is_near(7.0, 0.001)
}

test "a tiny known noise doesn't keep a period from its peak" {
  var rng = random.new(each(0..6))
  shift = tau * rng.float()
  observations = on_a_line(List.filled_by(30, _ => {
    x = 100.0 * rng.float()
    (x, 0.05 * x + (tau * x / 7.0 + shift).sin() + 0.001 * rng.normal())
  }))

  surface = fit(observations, Kernel.linear().plus(Kernel.periodic(each(6.79, 7.7))), 0.001)
  expect periods_of(surface)[0].is_near(7.0, 0.001)
}

test "daily values with a weekly pattern don't get a period of about a day" {
  var rng = random.new(each(0..6))
  observations = on_a_line(List.filled_by(60, day => {
    weekend = if day % 7 >= 5 { 8.0 } else { 0.0 }
    (F64(day), 100.0 + 2.0 * F64(day) + weekend + 0.5 * rng.normal())
  }))

  surface = fit(observations, Kernel.linear().plus(Kernel.periodic(each(4.8, 5.04, 5.5, 9.0))))
  expect periods_of(surface)[0].is_near(7.0, 0.05)
}

test "a period of 12 that was given exactly isn't doubled" {
  var rng = random.new(each(0..6))
  observations = on_a_line(List.filled_by(96, month => {
    t = F64(month) / 96.0
    trend = 100.0 * (t * t + 0.2 * (5.0 * t).sin())
    (F64(month), trend + (tau * F64(month) / 12.0).sin() + 0.1 * rng.normal())
  }))

  surface = fit(observations, Kernel.smooth().plus(Kernel.periodic(12.0)))
  expect periods_of(surface)[0].is_near(12.0, 0.1)
}

test "a period is found from 40 observations over 100 cycles" {
  var rng = random.new(0)
  observations = on_a_line(List.filled_by(40, _ => {
    day = 700.0 * rng.float()
    (day, (tau * day / 7.0).sin() + 0.1 * rng.normal())
  }))

  expect periods_of(fit(observations, Kernel.periodic(each(5.0, 10.0))))[0].is_near(7.0, 0.01)
}

test "a weekly pattern is found on a trend that's 200 times its height" {
  var rng = random.new(0)
  observations = on_a_line(List.filled_by(50, _ => {
    day = 200.0 * rng.float()
    (day, day + (tau * day / 7.0).sin() + 0.05 * rng.normal())
  }))

  surface = fit(observations, Kernel.linear().plus(Kernel.periodic(each(6.0, 8.0))))
  expect periods_of(surface)[0].is_near(7.0, 0.02)
}

// A weekly pattern on a trend, read on four visits of ten days that are 100 days apart.
fn visits(slope: F64) -> List<Observation> {
  on_a_line(List.filled_by(40, i => {
    day = F64(100 * (i / 10) + i % 10)
    (day, (tau * day / 7.0).sin() + 0.1 * (day * day).sin() + slope * day)
  }))
}

test "a weekly pattern is found from four visits" {
  surface = fit(visits(0.0), Kernel.periodic(F64(each(10..=20)) / 2.0))
  expect periods_of(surface)[0].is_near(7.0, 0.01) and surface.log_likelihood > 37.0
  expect surface.predict([51.0]).mean.is_near(0.96, 0.05)
}

test "a weekly pattern on a trend is found from four visits" {
  surface = fit(visits(0.05), Kernel.linear().plus(Kernel.periodic(F64(each(10..=20)) / 2.0)))
  expect periods_of(surface)[0].is_near(7.0, 0.01)
  expect surface.predict([51.0]).mean.is_near(3.53, 0.05)
}

test "a pattern with two unequal peaks isn't taken for one of half its period" {
  observations = on_a_line(List.filled_by(60, i => {
    x = 0.9 * F64(i)
    (x, (2.0 * tau * x / 7.0).sin() + 0.4 * (tau * x / 7.0).sin() + 0.1 * F64(i * i).sin())
  }))

  surface = fit(observations, Kernel.periodic(each(4.8, 5.0, 6.0)))
  expect periods_of(surface)[0].is_near(7.0, 0.02) and surface.log_likelihood > 46.0
}

test "precise, evenly spaced readings don't pull a period to a whole number of their steps" {
  step = each(1.15, 1.16, 1.18, 1.19)
  observations = on_a_line(List.filled_by(40, i => {
    x = step * F64(i)
    (x, (2.0 * tau * x / 7.0).sin() + 0.4 * (tau * x / 7.0).sin() + 0.001 * F64(i * i).sin())
  }))

  expect periods_of(fit(observations, Kernel.periodic(6.0), 0.001))[0].is_near(7.0, 0.001)
}

test "a pattern with three unequal peaks isn't taken for one of two thirds of its period" {
  var rng = random.new(each(0..4))
  observations = on_a_line(List.filled_by(50, _ => {
    x = 100.0 * rng.float()
    (x, (3.0 * tau * x / 7.0).sin() + 0.2 * (tau * x / 7.0).sin() + 0.05 * rng.normal())
  }))

  expect periods_of(fit(observations, Kernel.periodic(5.5)))[0].is_near(7.0, 0.02)
}

test "a pattern with two narrow, unequal spikes isn't taken for one of half its period" {
  (sharpness, lower) = (each(6.0, 12.0), each(0.7, 0.8))
  observations = on_a_line(List.filled_by(60, i => {
    x = 0.9 * F64(i)
    across = (tau * x / 7.0).cos()
    spikes = (sharpness * (across - 1.0)).exp() + lower * (sharpness * (-across - 1.0)).exp()
    (x, spikes + 0.05 * F64(i * i).sin())
  }))

  expect periods_of(fit(observations, Kernel.periodic(5.0)))[0].is_near(7.0, 0.02)
}

test "limits pick out the weaker of two seasons, from a guess at either end" {
  var rng = random.new(each(0..4))
  observations = on_a_line(List.filled_by(60, _ => {
    x = 150.0 * rng.float()
    (x, (tau * x / 7.0).sin() + 0.7 * (tau * x / 8.3).sin())
  }))

  kernel = Kernel.periodic(each(7.5, 10.0))
  expect periods_of(fit(observations, kernel))[0].is_near(7.0, 0.1)
  expect periods_of(fit(observations, kernel.limiting(:period, 7.5, 10.0)))[0].is_near(8.3, 0.1)
}

test "the periods that are scanned cover a factor of 1.5 each way, a quarter of a cycle apart" {
  // Over this width, the guess makes 12 cycles, so the scan should go from 8 to 18.
  cycles = (nearby_periods(10.0, 120.1, 100) + [10.0]).map(period => 120.1 / period).sorted()
  expect 8.0 <= cycles[0] < 8.25 and 17.75 < cycles[cycles.size - 1] < 18.02
  for i in 1..cycles.size { expect agree(cycles[i] - cycles[i - 1], 0.25) }
  expect nearby_periods(10.0, 120.0, 3).size == 6
}

test "the scan for a period keeps within its limits, and tries each one that cuts it short once" {
  extent = Extent { lows: [0.0], highs: [120.0], count: 20 }
  (least, greatest) = each((9.1, 11.2), (10.0, 11.2), (9.99, 10.01))
  kernel = Kernel.periodic(10.0).limiting(:period, least, greatest)
  scanned = choices_for(kernel, extent)[0].periods.sorted()
  inside = (nearby_periods(10.0, 120.0, 100) + [10.0]).filter(period => least < period < greatest)
  expect scanned == [least] + inside.sorted() + [greatest]
}

test "a scan's peaks are ranked by their own heights, wherever they fall between its periods" {
  // The periods' frequencies are 1 to 12. The highest peak is between two, and one is at the end.
  hills = [(3.0, 9.9), (7.4, 10.0), (13.0, 6.0)]
  peaks = peaks_among(List.filled_by(12, i => 1.0 / F64(i + 1)), period => {
    hills.map(((at, top)) => top - (1.0 / period - at).powi(2)).max() else panic("there are hills")
  })

  expect peaks.size == 3
  for i, (frequency, height) in [(7.4, 10.0), (3.0, 9.9), (12.0, 5.0)] {
    expect agree(1.0 / peaks[i].period, frequency) and agree(peaks[i].height, height)
  }
}
