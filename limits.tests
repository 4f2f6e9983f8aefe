// Limits on a kernel's scales, as a caller sees them.

import ./surfaces { Kernel, Observation, Problem, blend, condition, fit }
import ./textbook { on_a_line }

fn eight_readings() -> List<Observation> {
  values = [20.1, 20.6, 21.0, 20.7, 20.2, 19.6, 19.2, 19.4]
  on_a_line(List.filled_by(8, x => (F64(x), values[x])))
}

fn limits_of(kernel: Kernel) -> List<(F64?, F64?)> {
  kernel.scales().map(scale => (scale.least, scale.greatest))
}

test "limits stay with their piece, and apply to each of its scales of that kind" {
  limited = Kernel.smooth_per_axis([1.0, 2.0]).limiting(:length, 0.5, 3.0)
  kernel = Kernel.smooth().plus(limited.along([0, 1]).times(Kernel.smooth()))
  expect limits_of(kernel).map(limits => limits != (none, none))
    == [false, false, false, true, true, false, false]
  expect limits_of(kernel)[3] == (0.5, 3.0) and limits_of(kernel)[4] == (0.5, 3.0)
  expect kernel.limiting(:amplitude, 0.1).scales().count(scale => scale.least == 0.1) == 3
}

test "limits for a kind that the piece doesn't have change nothing, even if they're bad" {
  expect Kernel.smooth().limiting(:period, each(6.0, -1.0), 8.0) == Kernel.smooth()
}

test "new limits replace both of the earlier ones, for that kind alone" {
  kernel = Kernel.smooth().limiting(:amplitude, 0.1, 9.0).limiting(:length, 0.5, 3.0)
  expect limits_of(kernel.limiting(:length, least: 0.2)) == [(0.1, 9.0), (0.2, none)]
  expect limits_of(kernel.limiting(:length, greatest: 4.0)) == [(0.1, 9.0), (none, 4.0)]
  expect kernel.limiting(:length).limiting(:amplitude) == Kernel.smooth()
}

test "a kernel's text shows its limits" {
  kernel = Kernel.periodic(7.0)
    .limiting(:amplitude, greatest: 2.0)
    .limiting(:period, 6.0, 8.12345)
    .limiting(:smoothness, least: 0.5)
  expect "{kernel}"
    == "periodic(amplitude 1 (at most 2), period 7 (6 to 8.123), smoothness 1 (at least 0.5))"
}

test "every call refuses bad limits, and names their kind" {
  bad = each(0.0, -1.0, F64.nan(), F64.infinity())
  (least, greatest) = each<(F64?, F64?)>(
    (some(bad), none),
    (none, some(bad)),
    (some(bad), some(2.0)),
    (some(0.5), some(bad)),
    (some(2.0), some(0.5)),
  )

  kernel = Kernel.smooth().limiting(:length, least, greatest)
  observations = eight_readings().first_items(each(0, 8))
  expect fit(observations, kernel, 0.1) fails :bad_limits(:length)
  expect blend(observations, kernel, 0.1) fails :bad_limits(:length)
  expect condition(observations, kernel, 0.1) fails :bad_limits(:length)
  expect condition(observations, kernel.fixing(:length), 0.1) fails :bad_limits(:length)
  expect condition(observations, kernel.limiting(:length, 1.0, 1.0), 0.1) succeeds
  expect "{Problem.bad_limits(:length)}".starts_with("a kernel's length has bad limits")
}

test "sound limits don't change what conditioning answers, even if a scale is outside them" {
  kernel = Kernel.smooth(2.0).limiting(:length, each(1.0, 2.5), 3.0)
  prediction = condition(eight_readings(), kernel, 0.1).predict([10.0])
  expect prediction.mean.is_near(20.21, 0.01) and prediction.deviation().is_near(0.87, 0.01)
  expect prediction == condition(eight_readings(), Kernel.smooth(2.0), 0.1).predict([10.0])
}
