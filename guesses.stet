// Guesses a kernel's scales from the size of the data, to give tuning places to start.

part of kernel

// However few the observations are, the scan for a period may try this many on each side of the
// guess, which is enough for 500 cycles. Each costs a factoring, so there has to be a limit.
const least_scan = 1000

// A scale could well be anywhere from `low` to `high`. Tuning is free to leave this range. A scale
// whose likelihood has many narrow peaks has alternatives instead, which are tried one by one.
internal data Guess {
  low: F64,
  high: F64,
  alternatives: List<F64> = [],

  // Whether it's the amplitude of a season, meaning a periodic kernel whose period is free.
  is_season: Bool = false,
}

// Returns the value that's this fraction of the way from low to high, on a log scale.
internal fn Guess.at(self, fraction: F64) -> F64 { @low * (@high / @low).pow(fraction) }

// Returns a guess for each scale, if the surface is to vary by about `spread` over the extent.
internal fn Kernel.guesses(self, extent: Extent, spread: F64) -> List<Guess> {
  match @form {
    :basic(basic) => basic.guesses(extent, spread)
    :sum(parts) => parts.flat_map(part => part.guesses(extent, spread))
    :product(factors) => {
      shares = shares_of(factors, extent, spread)
      List.filled_by(factors.size, i => factors[i].guesses(extent, shares[i])).flatten()
    }
  }
}

fn Basic.guesses(self, extent: Extent, spread: F64) -> List<Guess> {
  axes = @axes_in(extent.lows.size)
  widths = extent.widths(axes)
  var guesses: List<Guess> = match @shape {
    :smooth => {
      spans: List<F64> = if @has_one_length() { [diagonal(widths)] } else { widths }
      [around(spread)] + spans.map(span => length_guess(span, extent.count, axes.size))
    }
    :periodic => {
      period = @scales[period_index]
      alternatives: List<F64> = if period.is_fixed {
        []
      } else {
        period.allowed_among(
          nearby_periods(period.value, diagonal(widths), max(extent.count, least_scan))
        )
      }

      amplitude = Guess { ..around(spread), is_season: not period.is_fixed }
      [amplitude, Guess { ..exactly(period.value), alternatives }, around(1.0)]
    }
    :linear(center) => {
      // The further the center is from the data, the further the line can be from the baseline.
      distances = List.filled_by(axes.size, i => {
        extent.lows[axes[i]] - if center.is_empty() { 0.0 } else { center[i] }
      })

      slope = spread / diagonal(widths)
      rise = if slope.is_finite() { slope * diagonal(distances) } else { 0.0 }
      [around(spread + rise), around(slope)]
    }
  }

  // Along an axis where the locations don't vary, they say nothing about its scale.
  for i, edit guess in guesses {
    if not (guess.low > 0.0 and guess.high.is_finite()) { guess = exactly(@scales[i].value) }
  }

  guesses
}

// A length is likely to be between the gap from one observation to the next and their whole span.
fn length_guess(span: F64, count: Size, dimensions: Size) -> Guess {
  Guess { low: span / F64(count).pow(1.0 / F64(dimensions)), high: span }
}

// The guess at a length that one site would give by itself. `share` is how much it counts, and the
// guess from the whole extent has what the sites leave of 1.
internal data SiteGuess { guess: Guess, share: F64 }

// Returns a list for each scale, which is empty unless it's a free length and there are sites.
internal fn Kernel.site_guesses(self, locations: [List<F64>]) -> List<List<SiteGuess>> {
  @basics().flat_map(basic => {
    axes = basic.axes_in(locations[0].size)
    List.filled_by(basic.scales.size, i => {
      if basic.scales[i].kind != :length or basic.scales[i].is_fixed { return List<SiteGuess>() }

      own_axes: List<Size> = if basic.has_one_length() {
        axes
      } else {
        [axes[i - first_length_index]]
      }

      sites.find(locations, own_axes).map(site => {
        SiteGuess { guess: length_guess(site.span, site.count, axes.size), share: site.share }
      })
    })
  })
}

// Returns periods within a factor of 1.5 of this one, which stops short of its half and its double.
// The nearest come first, and each drifts from the last by a quarter of a cycle over the width, so
// that no peak falls between them. There are at most `max_each_way` shorter and longer ones.
fn nearby_periods(period: F64, width: F64, max_each_way: Size) -> List<F64> {
  var periods = List<F64>()
  for step in 1..=max_each_way {
    drift = F64(step) * period / (4.0 * width)
    for speed in [1.0 + drift, 1.0 - drift] {
      if 1.0 / 1.5 <= speed <= 1.5 { periods.push(period / speed) }
    }
  }

  periods
}

// Leaves out the values that are beyond a limit, and has that limit stand for them all.
fn Scale.allowed_among(self, values: [F64]) -> List<F64> {
  var allowed = List<F64>()
  for value in values {
    nearest = @nearest_allowed(value)
    if nearest == value or not (nearest == @value or allowed.has(nearest)) { allowed.push(nearest) }
  }

  allowed
}

fn around(value: F64) -> Guess { Guess { low: value / 3.0, high: value * 3.0 } }

fn exactly(value: F64) -> Guess { Guess { low: value, high: value } }
