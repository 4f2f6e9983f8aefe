// A kernel's formulas. They all assume that the kernel has passed `check` for the locations.

part of kernel

// Returns the covariance of the surface at `location` with the surface at each of the others.
internal fn Kernel.covariances(self, location: [F64], others: [List<F64>]) -> List<F64> {
  claim result.size == others.size

  match @form {
    :basic(basic) => {
      axes = basic.axes_in(location.size)
      others.map(other => basic.covariance(axes, location, other))
    }
    :sum(parts) => {
      var totals = List.filled(others.size, 0.0)
      for part in parts {
        for i, covariance in part.covariances(location, others) { totals[i] += covariance }
      }

      totals
    }
    :product(factors) => {
      var products = List.filled(others.size, 1.0)
      for factor in factors {
        multiply(edit products, factor.covariances(location, others))
      }

      products
    }
  }
}

// Returns the surface's variance at a location, before seeing any data.
internal fn Kernel.variance(self, location: [F64]) -> F64 {
  @covariances(location, [copy location])[0]
}

// Whether the surface has to have the same value at both locations, because they only differ by
// whole periods, or along axes that the kernel doesn't look at.
internal fn Kernel.is_same_place(self, a: [F64], b: [F64]) -> Bool {
  match @form {
    :basic(basic) => basic.axes_in(a.size).all(axis => {
      a[axis] == b[axis]
        or (basic.shape is :periodic and phase((a[axis] - b[axis]) / basic.period()) == 0.0)
    })
    :sum(kernels) | :product(kernels) => kernels.all(kernel => kernel.is_same_place(a, b))
  }
}

inline fn Basic.covariance(self, axes: [Size], a: [F64], b: [F64]) -> F64 {
  var total = 0.0
  match @shape {
    :smooth => {
      for i, axis in axes {
        total += square((a[axis] - b[axis]) / @scales[@length_index(i)].value)
      }

      square(@amplitude()) * (-0.5 * total).exp()
    }
    :periodic => {
      // Each axis has its own sine. The sine of the whole distance isn't a valid covariance.
      (amplitude, period, smoothness) = (@amplitude(), @period(), @smoothness())
      for axis in axes {
        total += square(phase((a[axis] - b[axis]) / period).sin() / smoothness)
      }

      square(amplitude) * (-2.0 * total).exp()
    }
    :linear(center) => square(@offset()) + @slope_covariance(center, axes, a, b)
  }
}

// Returns the share of a linear kernel's covariance that comes from its slope.
fn Basic.slope_covariance(self, center: [F64], axes: [Size], a: [F64], b: [F64]) -> F64 {
  slope = @slope()
  var total = 0.0
  for i, axis in axes {
    middle = if center.is_empty() { 0.0 } else { center[i] }
    total += (slope * (a[axis] - middle)) * (slope * (b[axis] - middle))
  }

  total
}

// Returns how far rounding could move the covariance of `location` with any of the others, for each
// unit of the other's deviation.
internal fn Kernel.rounding_error(self, location: [F64], others: [List<F64>]) -> F64 {
  match @form {
    :basic(basic) =>
      (F64.epsilon() + basic.phase_error(location, others)) * @variance(location).sqrt()
    :sum(parts) => parts.sum(part => part.rounding_error(location, others))
    :product(factors) => {
      var error = 0.0, deviation = 1.0
      for factor in factors {
        factor_deviation = factor.variance(location).sqrt()
        error = error * factor_deviation + deviation * factor.rounding_error(location, others)
        deviation *= factor_deviation
      }

      error
    }
  }
}

// A phase is rounded in proportion to the cycles that it spans. Returns how far that could move a
// covariance, as a fraction of its peak.
fn Basic.phase_error(self, location: [F64], others: [List<F64>]) -> F64 {
  if @shape is not :periodic { return 0.0 }

  (period, smoothness) = (@period(), @smoothness())
  axes = @axes_in(location.size)
  var cycles = 0.0
  for other in others {
    spanned = axes.sum(axis => (location[axis] - other[axis]).abs()) / period
    if spanned > cycles and @feels_rounding(axes, location, other) { cycles = spanned }
  }

  // The covariance changes by less than 8 / (s + s²) of its peak per cycle, for a smoothness s,
  // and can't be off by more than the whole peak.
  min(8.0 * F64.epsilon() * cycles / (smoothness + square(smoothness)), 1.0)
}

// Whether a periodic covariance depends on how its phases were rounded. It doesn't if they're
// exact, or if it's nil either way. A sharp pattern would magnify an allowance for those without
// limit.
fn Basic.feels_rounding(self, axes: [Size], a: [F64], b: [F64]) -> Bool {
  (period, smoothness) = (@period(), @smoothness())
  is_nil = axes.any(axis => {
    cycles = (a[axis] - b[axis]) / period

    // This far from a peak, the covariance is under 1e-22 of it.
    phase(cycles).abs() - pi * F64.epsilon() * cycles.abs() > 8.0 * smoothness
  })

  not is_nil and not axes.all(axis => are_cycles_exact(a[axis], b[axis], period))
}

// Whether (a - b) / period involves no rounding.
fn are_cycles_exact(a: F64, b: F64, period: F64) -> Bool {
  distance = a - b

  // Taking the larger of the two back out is always exact, and so is a fused remainder.
  a - distance == b and distance + b == a and (distance / period).mul_add(period, -distance) == 0.0
}

// Takes the weighted sum of `covariances`, and returns its derivative by the log of each scale.
internal fn Kernel.gradient(
  self,
  location: [F64],
  others: [List<F64>],
  weights: [F64],
) -> List<F64> {
  match @form {
    :basic(basic) => {
      axes = basic.axes_in(location.size)
      var gradient = List.filled(basic.scales.size, 0.0)
      for i, other in others {
        basic.add_gradient(axes, location, other, weights[i], edit gradient)
      }

      gradient
    }
    :sum(parts) => parts.flat_map(part => part.gradient(location, others, weights))
    :product(factors) => {
      // By the product rule, each factor's weights are multiplied by all the other factors.
      covariances = factors.map(factor => factor.covariances(location, others))
      var gradient = List<F64>()
      for i, factor in factors {
        var factor_weights = copy weights
        for j, row in covariances {
          if j != i { multiply(edit factor_weights, row) }
        }

        gradient.append(factor.gradient(location, others, factor_weights))
      }

      gradient
    }
  }
}

inline fn Basic.add_gradient(
  self,
  axes: [Size],
  a: [F64],
  b: [F64],
  weight: F64,
  edit gradient: [F64],
) {
  match @shape {
    :smooth => {
      term = weight * @covariance(axes, a, b)
      gradient[amplitude_index] += 2.0 * term
      for i, axis in axes {
        index = @length_index(i)
        gradient[index] += term * square((a[axis] - b[axis]) / @scales[index].value)
      }
    }
    :periodic => {
      term = weight * @covariance(axes, a, b)
      gradient[amplitude_index] += 2.0 * term
      (period, smoothness) = (@period(), @smoothness())
      for axis in axes {
        cycles = (a[axis] - b[axis]) / period
        sine = phase(cycles).sin() / smoothness
        gradient[period_index] += 4.0 * term * sine * (phase(cycles).cos() / smoothness)
          * (pi * cycles)
        gradient[smoothness_index] += 4.0 * term * sine * sine
      }
    }
    :linear(center) => {
      gradient[offset_index] += 2.0 * weight * square(@offset())
      gradient[slope_index] += 2.0 * weight * @slope_covariance(center, axes, a, b)
    }
  }
}

// Whole cycles are dropped first, so that the rounding of pi doesn't grow with the distance.
fn phase(cycles: F64) -> F64 { pi * (cycles - cycles.round_half_even()) }

fn square(x: F64) -> F64 { x * x }

fn multiply(edit products: [F64], factors: [F64]) {
  require factors.size == products.size

  for i, factor in factors { products[i] *= factor }
}
