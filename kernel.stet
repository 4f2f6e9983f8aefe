// Kernels, which say how alike the surface's values at two locations should be.

part covariance, guesses, sizes

import math { pi }
import printf
import ./extent { Extent, diagonal }
import ./parameters { Parameters }
import ./problem { Problem }
import ./sites

// The amplitude and the offset are in the values' units, the length and the period are in the
// locations', the slope is one over the other, and the smoothness has no unit.
pub type ScaleKind = amplitude | length | period | smoothness | offset | slope

// One of a kernel's positive numbers. Tuning may change it, unless it's fixed. `least` and
// `greatest` are its limits, which include their ends.
pub data Scale {
  kind: ScaleKind,
  value: F64,
  is_fixed: Bool = false,
  least: F64? = none,
  greatest: F64? = none,
}

pub type Kernel { form: Form }
  claim if @form is :sum(parts) {
    every part in parts { part.form is not :sum(_) }
  }

// A sum or a product has two or more kernels, none of which has the same form as it does.
type Form = basic(Basic) | sum(List<Kernel>) | product(List<Kernel>)

// The scales are in the order that Shape gives. With no list of axes, it looks at all of them.
type Basic { shape: Shape, scales: List<Scale>, axes: List<Size>? = none }

type Shape =
  | smooth             // An amplitude, and then one length, or one for each axis.
  | periodic           // An amplitude, a period and a smoothness.
  | linear(List<F64>)  // An offset and a slope. It holds the center, which is empty for the origin.

// Where each scale is among its piece's, and so among that piece's guesses and derivatives.
const amplitude_index = 0
const first_length_index = 1
const period_index = 1
const smoothness_index = 2
const offset_index = 0
const slope_index = 1

Kernel is Equal
Basic is Equal

// A surface that wanders by about `amplitude`, and changes little over distances much less than
// `length`. This is the squared exponential kernel.
pub fn Kernel.smooth(length: F64 = 1.0, amplitude: F64 = 1.0) -> Kernel {
  Kernel.smooth_per_axis([length], amplitude)
}

// Like `smooth`, with a length for each axis. Use it when the axes have different units, or when
// some may matter more than others.
pub fn Kernel.smooth_per_axis(lengths: [F64], amplitude: F64 = 1.0) -> Kernel {
  var scales: List<Scale> = [Scale { kind: :amplitude, value: amplitude }]
  for length in lengths { scales.push(Scale { kind: :length, value: length }) }
  basic_kernel(:smooth, scales)
}

// A pattern that repeats exactly after each `period`, along each axis. A smoothness of 2 or more is
// close to a sine wave, and a smaller one allows finer detail within a cycle.
pub fn Kernel.periodic(period: F64, smoothness: F64 = 1.0, amplitude: F64 = 1.0) -> Kernel {
  basic_kernel(:periodic, [
    Scale { kind: :amplitude, value: amplitude },
    Scale { kind: :period, value: period },
    Scale { kind: :smoothness, value: smoothness },
  ])
}

// A straight line or a flat plane, which rises or falls by about `slope` along each axis, and is
// within about `offset` of the baseline at `center`. The center is the origin unless you give one,
// which you should if the locations are far from there, as timestamps are.
pub fn Kernel.linear(slope: F64 = 1.0, offset: F64 = 1.0, take center: List<F64> = []) -> Kernel {
  basic_kernel(:linear(center), [
    Scale { kind: :offset, value: offset },
    Scale { kind: :slope, value: slope },
  ])
}

fn basic_kernel(take shape: Shape, take scales: List<Scale>) -> Kernel {
  Kernel { form: :basic(Basic { shape, scales }) }
}

// The sum of two independent surfaces, such as a trend and a season.
pub fn Kernel.plus(self, other: Kernel) -> Kernel {
  Kernel { form: :sum(@parts() + other.parts()) }
}

// Values are alike only where both kernels say that they are. So a periodic kernel times a smooth
// one is a pattern that slowly changes its shape.
pub fn Kernel.times(self, other: Kernel) -> Kernel {
  Kernel { form: :product(@factors() + other.factors()) }
}

// Returns the kernels that were added to make this one, in order. A product is a single part.
pub fn Kernel.parts(self) -> List<Kernel> {
  if @form is :sum(parts) { parts } else { [self] }
}

fn Kernel.factors(self) -> List<Kernel> {
  if @form is :product(factors) { factors } else { [self] }
}

// Returns a kernel that only looks at these axes of a location, counting from 0. Any piece of it
// that was already given axes keeps them.
pub fn Kernel.along(take self, axes: [Size]) -> Kernel {
  @edit_basics((edit basic) => if basic.axes is none { basic.axes = copy axes })
  self
}

// Returns a kernel in which tuning leaves each scale of this kind alone.
pub fn Kernel.fixing(take self, kind: ScaleKind) -> Kernel {
  @edit_basics((edit basic) => {
    for edit scale in basic.scales {
      if scale.kind == kind { scale.is_fixed = true }
    }
  })

  self
}

// Returns a kernel in which tuning and blending keep each scale of this kind within these limits.
// They replace both of its earlier ones, so one that you leave out is removed.
pub fn Kernel.limiting(
  take self,
  kind: ScaleKind,
  least: F64? = none,
  greatest: F64? = none,
) -> Kernel {
  @edit_basics((edit basic) => {
    for edit scale in basic.scales {
      if scale.kind == kind { scale = Scale { ..scale, least, greatest } }
    }
  })

  self
}

// Returns every scale, in the order that the kernel's text shows them.
pub fn Kernel.scales(self) -> List<Scale> {
  claim @is_within_limits() == every scale in result { scale.is_within_limits() }

  @basics().flat_map(basic => basic.scales)
}

// Where `scales` lists those of a season, which is a periodic piece whose period is free.
internal data SeasonPlaces { amplitude: Size, period: Size, smoothness: Size }

internal fn Kernel.seasons(self) -> List<SeasonPlaces> {
  var seasons = List<SeasonPlaces>(), start = 0
  for basic in @basics() {
    if basic.shape is :periodic and not basic.scales[period_index].is_fixed {
      seasons.push(SeasonPlaces {
        amplitude: start + amplitude_index,
        period: start + period_index,
        smoothness: start + smoothness_index,
      })
    }

    start += basic.scales.size
  }

  seasons
}

// Every scale of every piece is within its limits.
internal spec fn Kernel.is_within_limits(self) -> Bool {
  match @form {
    :basic(basic) => basic.is_within_limits()
    :sum(kernels) | :product(kernels) => every kernel in kernels { kernel.is_within_limits() }
  }
}

spec fn Basic.is_within_limits(self) -> Bool {
  every scale in @scales { scale.is_within_limits() }
}

internal spec fn Scale.is_within_limits(self) -> Bool {
  (if @least is some(least) { least <= @value })
    and (if @greatest is some(greatest) { @value <= greatest })
}

// Returns a kernel in which each scale that's outside its limits is at the nearest one, unless it's
// fixed. Use it to tune again, after you give a tuned kernel tighter limits.
pub fn Kernel.moved_within_limits(self) -> Kernel {
  @with_values(@scales().map(scale => scale.value))
}

// Returns the first scale that's outside its limits.
internal fn Kernel.stray_scale(self) -> Scale? {
  claim (result is none) == @is_within_limits()
  claim if result is some(scale) { not scale.is_within_limits() }

  @scales().first_where(scale => {
    (scale.least is some(least) and not (scale.value >= least))
      or (scale.greatest is some(greatest) and not (scale.value <= greatest))
  })
}

// Returns this value, or the limit that it's beyond. A NaN counts as beyond any limit.
internal fn Scale.nearest_allowed(self, value: F64) -> F64 {
  if @least is some(least) and not (value >= least) { return least }
  if @greatest is some(greatest) and not (value <= greatest) { return greatest }
  value
}

// Returns this kernel with new values for its scales, which are in the order that `scales` gives.
// A fixed scale keeps the value that it has, and any other stops at its limits.
internal fn Kernel.with_values(take self, values: [F64]) -> Kernel {
  claim identical(result.fixed_part(), (old self).fixed_part())
  claim if (old self).is_within_limits() { result.is_within_limits() }

  var next = 0
  @set_values(values, edit next)
  self
}

// allow(deep-input): it's as deep as the caller's own nesting of sums and products.
fn Kernel.set_values(edit self, values: [F64], edit next: Int) {
  claim terminates
  claim (@form is :sum(_)) == (old @form is :sum(_))
  claim identical(@fixed_part(), (old self).fixed_part())
  claim if (old self).is_within_limits() { @is_within_limits() }

  match edit @form {
    :basic(basic) => for edit scale in basic.scales {
      if not scale.is_fixed { scale.value = scale.nearest_allowed(values[next]) }
      next += 1
    }
    :sum(kernels) | :product(kernels) => for edit kernel in kernels {
      kernel.set_values(values, edit next)
    }
  }
}

// All that tuning has to leave alone, which is the kernel with each free scale's value blanked out.
internal spec fn Kernel.fixed_part(self) -> Kernel {
  claim (result.form is :sum(_)) == (@form is :sum(_))

  Kernel {
    form: match @form {
      :basic(basic) =>
        :basic(Basic { ..basic, scales: basic.scales.map(scale => scale.fixed_part()) })
      :sum(parts) => :sum(parts.map(part => part.fixed_part()))
      :product(factors) => :product(factors.map(factor => factor.fixed_part()))
    },
  }
}

spec fn Scale.fixed_part(self) -> Scale {
  if @is_fixed { self } else { Scale { ..self, value: 0.0 } }
}

internal fn Kernel.check_scales(self) fails Problem {
  for scale in @scales() {
    if not scale.has_sound_limits() { fail :bad_limits(scale.kind) }
    if not is_positive(scale.value) { fail :bad_scale(scale) }
  }
}

fn Scale.has_sound_limits(self) -> Bool {
  match (@least, @greatest) {
    (some(least), some(greatest)) =>
      is_positive(least) and is_positive(greatest) and least <= greatest
    (some(limit), none) | (none, some(limit)) => is_positive(limit)
    (none, none) => true
  }
}

fn is_positive(x: F64) -> Bool { x.is_finite() and x > 0.0 }

// Fails unless the kernel makes sense for locations with this many coordinates.
internal fn Kernel.check(self, dimensions: Size) fails Problem {
  @check_scales()
  for basic in @basics() {
    axes = basic.axes_in(dimensions)
    if axes.first_where(axis => axis >= dimensions) is some(axis) { fail :no_such_axis(axis) }

    match basic.shape {
      :smooth => {
        if not basic.has_one_length() and basic.length_count() != axes.size { fail :bad_lengths }
      }
      :periodic => {}
      :linear(center) => {
        if not center.is_empty() and center.size != axes.size { fail :bad_center }
        if center.any(x => not x.is_finite()) { fail :bad_center }
      }
    }
  }
}

// Each of these is only for a shape that has such a scale.
fn Basic.amplitude(self) -> F64 { @scales[amplitude_index].value }
fn Basic.period(self) -> F64 { @scales[period_index].value }
fn Basic.smoothness(self) -> F64 { @scales[smoothness_index].value }
fn Basic.offset(self) -> F64 { @scales[offset_index].value }
fn Basic.slope(self) -> F64 { @scales[slope_index].value }
fn Basic.length_count(self) -> Int { @scales.size - first_length_index }

// Whether one length serves every axis of a smooth piece.
fn Basic.has_one_length(self) -> Bool { @length_count() == 1 }

// Returns where a smooth piece's scales have the length for the nth of its axes.
fn Basic.length_index(self, nth: Size) -> Int {
  if @has_one_length() { first_length_index } else { first_length_index + nth }
}

fn Basic.axes_in(self, dimensions: Size) -> List<Size> {
  if @axes is some(axes) { axes } else { List.filled_by(dimensions, axis => Size(axis)) }
}

// Returns how far the locations reach along the axes that this piece looks at.
fn Basic.span(self, extent: Extent) -> F64 { diagonal(extent.widths(@axes_in(extent.lows.size))) }

// Works out a number from each scale and its piece's span, in the order that `scales` gives.
internal fn Kernel.map_scales(
  self,
  extent: Extent,
  number_for: fn(Scale, F64) -> F64,
) -> List<F64> {
  @basics().flat_map(basic => {
    span = basic.span(extent)
    basic.scales.map(scale => number_for(scale, span))
  })
}

internal fn Kernel.spans(self, extent: Extent) -> List<F64> {
  @map_scales(extent, (_, span) => span)
}

fn Kernel.basics(self) -> List<Basic> {
  claim @is_within_limits() == every basic in result { basic.is_within_limits() }

  match @form {
    :basic(basic) => [basic]
    :sum(kernels) | :product(kernels) => kernels.flat_map(kernel => kernel.basics())
  }
}

internal fn Kernel.piece_count(self) -> Size { @basics().size }

// allow(deep-input): it's as deep as the caller's own nesting of sums and products.
fn Kernel.edit_basics(edit self, change: fn(edit Basic)) {
  claim terminates
  claim (@form is :sum(_)) == (old @form is :sum(_))

  match edit @form {
    :basic(basic) => change(edit basic)
    :sum(kernels) | :product(kernels) => for edit kernel in kernels { kernel.edit_basics(change) }
  }
}

// Shows each scale to four digits, as in "smooth(amplitude 1, length 2.5) + linear(…)".
Kernel is Shown {
  fn text(self) -> Text {
    match @form {
      :basic(basic) => basic.description()
      :sum(parts) => parts.map(part => part.text()).join(" + ")
      :product(factors) => {
        factors
          .map(factor => if factor.form is :sum(_) { "({factor})" } else { factor.text() })
          .join(" * ")
      }
    }
  }
}

fn Basic.description(self) -> Text {
  var details: List<Text> = @scales.map(scale => scale.description())
  if @shape is :linear(center) and not center.is_empty() { details.push("center {center}") }
  if @axes is some(axes) { details.push("along {axes}") }

  name = match @shape {
    :smooth => "smooth"
    :periodic => "periodic"
    :linear(_) => "linear"
  }

  "{name}({details.join(", ")})"
}

fn Scale.description(self) -> Text {
  prefix = if @is_fixed { "fixed " } else { "" }
  limits = match (@least, @greatest) {
    (some(least), some(greatest)) => " ({four_digits(least)} to {four_digits(greatest)})"
    (some(least), none) => " (at least {four_digits(least)})"
    (none, some(greatest)) => " (at most {four_digits(greatest)})"
    (none, none) => ""
  }

  "{prefix}{@kind.name} {four_digits(@value)}{limits}"
}

fn four_digits(x: F64) -> Text { printf.format_double(x, 'g', 4) }
