// How far the observed locations reach.

// The box that holds the observed locations, and how many there are.
internal data Extent { lows: List<F64>, highs: List<F64>, count: Size }

internal fn Extent.of(locations: [List<F64>]) -> Extent {
  require not locations.is_empty()

  var extent = Extent { lows: locations[0], highs: locations[0], count: locations.size }
  for location in locations {
    for axis, x in location {
      extent.lows[axis] = min(extent.lows[axis], x)
      extent.highs[axis] = max(extent.highs[axis], x)
    }
  }

  extent
}

internal fn Extent.widths(self, axes: [Size]) -> List<F64> {
  axes.map(axis => @highs[axis] - @lows[axis])
}

internal fn diagonal(sides: [F64]) -> F64 {
  var length = 0.0
  for side in sides { length = length.hypot(side) }
  length
}
