// Why rounding can't make a blend's variance negative, or put it above its value before seeing
// data.

part of surface

// The first `count` values, each times its member's weight, added up in order.
spec fn weighted_total(members: [Member], values: [F64], count: Int) -> F64 {
  if count <= 0 or count > members.size or count > values.size { return 0.0 }
  weighted_total(members, values, count - 1) + members[count - 1].weight * values[count - 1]
}

proof fn total_is_not_negative(members: [Member], values: [F64], count: Int) {
  require every member in members { 0.0 < member.weight <= 1.0 }
  require every value in values { not (value < 0.0) }
  claim not (weighted_total(members, values, count) < 0.0)

  if count > 0 { total_is_not_negative(members, values, count - 1) }
}

proof fn totals_keep_order(members: [Member], lows: [F64], highs: [F64], count: Int) {
  require every member in members { 0.0 < member.weight <= 1.0 }
  require lows.size == highs.size, every i, low in lows { 0.0 <= low <= highs[i] }
  claim 0.0 <= weighted_total(members, lows, count) <= weighted_total(members, highs, count)

  if 0 < count <= min(members.size, lows.size) {
    last = count - 1
    weight = members[last].weight
    totals_keep_order(members, lows, highs, last)
    products_keep_order(weight, lows[last], highs[last])
    sums_keep_order(
      weighted_total(members, lows, last),
      weighted_total(members, highs, last),
      weight * lows[last],
      weight * highs[last],
    )
  }
}

proof fn products_keep_order(weight: F64, low: F64, high: F64) {
  require 0.0 < weight <= 1.0, 0.0 <= low <= high
  claim 0.0 <= weight * low <= weight * high
}

proof fn sums_keep_order(a: F64, larger_a: F64, b: F64, larger_b: F64) {
  require 0.0 <= a <= larger_a, 0.0 <= b <= larger_b
  claim 0.0 <= a + b <= larger_a + larger_b

  prove a + b <= larger_a + b
}
