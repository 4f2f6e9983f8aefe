// Units change nothing else, and nor does the way that a product's size is split among its factors.

import ./fixtures {
  agree, boreholes, eight_readings, four_readings, in_units, noisy_wave, series, three_weeks,
  wild_reading,
}
import ./surfaces { Kernel, ScaleKind, Search, blend, fit }

test "a change of units changes nothing else" {
  (x_unit, y_unit) = (each(1e-6, 1e9), each(1e-40, 1e12))
  observations = noisy_wave(20, 0.1)
  converted = in_units(observations, x_unit, y_unit)

  search = Search { restarts: 2 }
  expected = fit(observations, Kernel.smooth(), search: search).predict([4.0])
  actual = fit(converted, Kernel.smooth(), search: search).predict([4.0 * x_unit])
  expect agree(actual.mean / y_unit, expected.mean, 1e-3)
  expect agree(actual.deviation() / y_unit, expected.deviation(), 1e-3)
}

test "four noisy readings leave real doubt far from them, in any units and beside a wild one" {
  observations = each(four_readings(), four_readings() + [wild_reading(9999.0)])
  (across, up) = each((1.0, 1.0), (1000.0, 1e6))
  blended = blend(in_units(observations, across, up), Kernel.smooth(), 0.5 * up)
  far = blended.predict([100.0 * across])
  expect (far.mean / up).is_near(10.0, 0.4) and 0.2 < far.deviation() / up < 2.0
  expect blended.members.all(member => member.surface.noise == 0.5 * up)
}

test "a drifting week is found in any units, with one factor's amplitude fixed" {
  unit = (10.0).powi(each(-9..=9))
  observations = in_units(three_weeks(), 1.0, unit)
  kernel = Kernel.periodic(7.0).times(Kernel.smooth(30.0).fixing(:amplitude))

  noisy = fit(observations, kernel, 0.5 * unit).predict([23.0])
  expect (noisy.mean / unit).is_near(12.86, 0.02) and (noisy.deviation() / unit).is_near(0.22, 0.02)
  expect (fit(observations, kernel).predict([23.0]).mean / unit).is_near(12.9, 0.02)
}

test "boreholes in millions are tuned by a product with a fixed amplitude and a limited length" {
  observations = in_units(boreholes(), 1.0, 100_000.0)
  north = Kernel.smooth(200.0).limiting(:length, 150.0, 300.0).fixing(:amplitude).along([1])
  far = fit(observations, Kernel.smooth(100.0).along([0]).times(north)).predict([210.0, 600.0])
  expect far.mean.is_near(1_347_500.0, 2000.0) and far.deviation().is_near(59_200.0, 2000.0)
}

// Returns a product whose first factor has a fixed scale, if it has one of this kind.
fn product_fixing(kind: ScaleKind, value: F64) -> Kernel {
  first = if kind == :amplitude { Kernel.smooth(1.0, value) } else { Kernel.linear(value, value) }
  first.fixing(kind).times(Kernel.smooth())
}

test "a product's doubt doesn't depend on the units, or on how large a factor's fixed scale is" {
  kind = each(ScaleKind.amplitude, :offset, :slope, :length)
  usual = blend(four_readings(), product_fixing(kind, 1.0), 0.5).predict([5.0]).deviation()
  (value, up) = each((1.0, 1e6), (1e-6, 1.0), (1e6, 1e-6))
  blended = blend(in_units(four_readings(), 1.0, up), product_fixing(kind, value), 0.5 * up)
  expect (blended.predict([5.0]).deviation() / up).is_near(usual, 0.2 * usual)
}

test "a free part makes up the size of a product whose factors all have a fixed scale" {
  up = each(1e-6, 1.0, 1e6)
  faint = Kernel.smooth(amplitude: 1e-6 * up).fixing(:amplitude)
  kernel = faint.plus(Kernel.smooth()).times(Kernel.smooth(amplitude: 2.0).fixing(:amplitude))
  far = blend(in_units(four_readings(), 1.0, up), kernel, 0.5 * up).predict([100.0])
  expect 0.35 < far.deviation() / up < 0.7
}

// Returns a factor whose scales that set its size are limited to about `value`.
fn sized_factor(form: Int, value: F64) -> Kernel {
  smooth = Kernel.smooth(5.0, value)
  kernel = match form {
    0 => smooth
    1 => Kernel.linear(value, value)
    else => smooth.plus(Kernel.smooth(50.0, value))
  }

  kernel
    .limiting(:amplitude, 0.5 * value, 2.0 * value)
    .limiting(:offset, 0.5 * value, 2.0 * value)
    .limiting(:slope, 0.5 * value, 2.0 * value)
}

test "tuning makes up in one factor for the size that limits give another" {
  (form, value) = (each(0..3), each(1e-6, 1e6))
  usual = fit(eight_readings(), sized_factor(form, 1.0).times(Kernel.smooth()))
  surface = fit(eight_readings(), sized_factor(form, value).times(Kernel.smooth()))
  expect surface.log_likelihood.is_near(usual.log_likelihood, 0.05)
}

test "a product's doubt doesn't depend on the size that limits give one factor" {
  (form, is_first) = (each(0..3), each(true, false))
  [usual, tiny, huge] = [0.5, 1e-6, 1e6].map(value => {
    (limited, free) = (sized_factor(form, value), Kernel.smooth())
    kernel = if is_first { limited.times(free) } else { free.times(limited) }
    blend(four_readings(), kernel, 0.5).predict([5.0]).deviation()
  }) else panic("there are three sizes")

  expect tiny.is_near(usual, 0.2 * usual) and huge.is_near(usual, 0.2 * usual)
}

test "a blend doesn't depend on how the kernel that I gave splits a product's size" {
  observations = series([1.0, 1.1, 1.2, 1.3, 1.5, 1.6, 1.8, 2.0])
  [even, lopsided] = [1.0, each(1e-100, 1e100)].map(split => {
    kernel = Kernel.linear(0.02 * split, 0.1 * split).times(Kernel.smooth(20.0, 10.0 / split))
    blend(observations, kernel, 0.02, search: Search { restarts: 0 })
  }) else panic("there are two splits")

  expect lopsided.predict([8.0]).mean.is_near(even.predict([8.0]).mean, 0.01)
  expect lopsided.members.all(
    member => member.surface.kernel.scales().all(scale => scale.value < 1e6)
  )
}
