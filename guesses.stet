// Guesses a kernel's scales from the size of the data. Tuning starts from these, and a blend's
// beliefs are centered on them.

part of kernel

// A scale could well be anywhere from `low` to `high`. Tuning is free to leave this range. If the
// locations are gathered in sites, a length could be in one of their ranges instead.
internal data Guess { low: F64, high: F64, sites: List<SiteGuess> = [] }

// The guess at a length that one site would give by itself. `share` is how much it counts, and the
// guess from the whole extent has what the sites leave of 1.
internal data SiteGuess { guess: Guess, share: F64 }

// Returns the value that's this fraction of the way from low to high, on a log scale.
internal fn Guess.at(self, fraction: F64) -> F64 { @low * (@high / @low).pow(fraction) }

internal fn Guess.middle(self) -> F64 { @at(0.5) }

// A guess for each parameter.
internal data Guesses { scales: List<Guess>, noise: Guess }

// This costs more than `Kernel.guesses`, since it compares every two locations to look for sites.
internal fn Guesses.new(kernel: Kernel, locations: [List<F64>], spread: F64) -> Guesses {
  var scales = kernel.guesses(Extent.of(locations), spread), next = 0
  for basic in kernel.basics() {
    for index, scale in basic.scales {
      if scale.kind == :length and not scale.is_fixed {
        scales[next].sites = basic.site_guesses(index, locations)
      }

      next += 1
    }
  }

  Guesses { scales, noise: Guess { low: spread / 100.0, high: spread / 2.0 } }
}

// Takes a value from each guess.
internal fn Guesses.pick(self, choose: fn(Guess) -> F64) -> Parameters {
  Parameters { scales: @scales.map(guess => choose(guess)), noise: choose(@noise) }
}

// Returns a guess for each scale, if the surface is to vary by about `spread` over the extent.
internal fn Kernel.guesses(self, extent: Extent, spread: F64) -> List<Guess> {
  match @form {
    :basic(basic) => basic.guesses(extent, spread)
    :sum(parts) => parts.flat_map(part => part.guesses(extent, spread))
    :product(factors) => {
      shares = shares_of(factors, extent, spread)
      List.filled_by(factors.size, i => factors[i].guesses(extent, shares[i])).flatten()
    }
  }
}

fn Basic.guesses(self, extent: Extent, spread: F64) -> List<Guess> {
  axes = @axes_in(extent.lows.size)
  widths = extent.widths(axes)
  var guesses: List<Guess> = match @shape {
    :smooth => {
      spans: List<F64> = if @has_one_length() { [diagonal(widths)] } else { widths }
      [around(spread)] + spans.map(span => length_guess(span, extent.count, axes.size))
    }
    :periodic => [around(spread), exactly(@period()), around(1.0)]
    :linear(center) => {
      // The further the center is from the data, the further the line can be from the baseline.
      distances = List.filled_by(axes.size, i => {
        extent.lows[axes[i]] - if center.is_empty() { 0.0 } else { center[i] }
      })

      slope = spread / diagonal(widths)
      rise = if slope.is_finite() { slope * diagonal(distances) } else { 0.0 }
      [around(spread + rise), around(slope)]
    }
  }

  // Along an axis where the locations don't vary, they say nothing about its scale.
  for i, edit guess in guesses {
    if not (guess.low > 0.0 and guess.high.is_finite()) { guess = exactly(@scales[i].value) }
  }

  guesses
}

// A length is likely to be between the gap from one observation to the next and their whole span.
fn length_guess(span: F64, count: Size, dimensions: Size) -> Guess {
  Guess { low: span / F64(count).pow(1.0 / F64(dimensions)), high: span }
}

// Returns a guess from each site, for the length at this index of the piece's scales.
fn Basic.site_guesses(self, index: Size, locations: [List<F64>]) -> List<SiteGuess> {
  axes = @axes_in(locations[0].size)
  nth = index - first_length_index
  own_axes = if @has_one_length() { axes[..] } else { axes[nth..nth + 1] }
  sites.find(locations, own_axes).map(site => {
    SiteGuess { guess: length_guess(site.span, site.count, axes.size), share: site.share }
  })
}

fn around(value: F64) -> Guess { Guess { low: value / 3.0, high: value * 3.0 } }

internal fn exactly(value: F64) -> Guess { Guess { low: value, high: value } }
