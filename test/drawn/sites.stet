// Checks that readings far from a site don't hide it, when the lengths are left out. A miss is a
// log likelihood that's more than 3 below that of the fit from good rough lengths. A blend has to
// cover the site as it would any surface.

import random { Rng }
import surfaces { Kernel, Observation }
import ./drawing { between }
import ./misses { Outcome }

const trial_count = 100
const probe_count = 10

// What else was read, 10 to 10,000 widths from the first site.
type Layout = one_reading | two_readings | ten_readings | second_site | five_more_sites

fn main() -> u8 {
  var is_passing = true
  for layout in Layout.all {
    for is_per_axis in [false, true] {
      var rng = random.stream(Int(layout), Int(is_per_axis))
      missed = misses.among(
        trial_count,
        () => draw_survey(layout, is_per_axis, 12 + rng.below(14), edit rng).outcome(),
      )
      var covered = 0
      for _ in 0..trial_count / 2 {
        covered += draw_survey(layout, is_per_axis, 8, edit rng).covered_count()
      }

      percent = 100 * covered / (probe_count * trial_count / 2)
      Console.print(
        "{layout.name}, {if is_per_axis { "a length for each axis" } else { "one length" }}: "
          + "{missed}, and a blend covered {percent}%"
      )

      if missed.are_too_many() or percent < 85 { is_passing = false }
    }
  }

  if is_passing { 0 } else { 1 }
}

// The probes are further readings at the first site, which are held back.
type Survey {
  observations: List<Observation>,
  probes: List<Observation>,
  left_out: Kernel,
  rough: Kernel,
  noise: F64,
  is_noise_given: Bool,
}

fn Survey.given_noise(self) -> F64? {
  if @is_noise_given { @noise } else { none }
}

fn Survey.outcome(self) -> Outcome {
  expected = surfaces.fit(@observations, @rough, @given_noise()).log_likelihood
  actual = surfaces.fit(@observations, @left_out, @given_noise()).log_likelihood
  Outcome { actual, expected }
}

fn Survey.covered_count(self) -> Int {
  blended = surfaces.blend(@observations, @left_out, @given_noise())
  @probes.count(probe => {
    prediction = blended.predict(probe.location)
    prediction.mean.is_near(probe.value, 2.0 * prediction.deviation().hypot(@noise))
  })
}

// A site has `count` readings. With a length for each axis, each axis has its own units.
fn draw_survey(layout: Layout, is_per_axis: Bool, count: Int, edit rng: Rng) -> Survey {
  dimensions = if is_per_axis { 2 + rng.below(2) } else { 1 + rng.below(3) }
  unit = between(edit rng, 1e-6, 1e6)
  units =
    List.filled_by(dimensions, _ => if is_per_axis { between(edit rng, 1e-6, 1e6) } else { unit })
  locations = layout.draw(count, dimensions, edit rng).map(location => {
    List.filled_by(dimensions, axis => units[axis] * location[axis])
  })

  length = between(edit rng, 0.1, 0.3) * F64(dimensions)
  lengths = units.first_items(if is_per_axis { dimensions } else { 1 }).map(it => it * length)
  rough = Kernel.smooth_per_axis(lengths)
  noise = between(edit rng, 0.01, 0.3)
  readings = drawing.readings(rough, locations, noise, edit rng)
  Survey {
    observations: copy readings[probe_count..],
    probes: copy readings[..probe_count],
    left_out: Kernel.smooth_per_axis(lengths.map(_ => 1.0)),
    rough,
    noise,
    is_noise_given: rng.chance(0.3),
  }
}

// Returns the probes' locations, and then the observations'. Each site is 1 wide.
fn Layout.draw(self, count: Int, dimensions: Size, edit rng: Rng) -> List<List<F64>> {
  (others, each_other) = match self {
    :one_reading => (1, 1)
    :two_readings => (2, 1)
    :ten_readings => (10, 1)
    :second_site => (1, count)
    :five_more_sites => (5, count / 2)
  }

  var locations = draw_site(List.filled(dimensions, 0.0), probe_count + count, edit rng)
  for _ in 0..others {
    // Half of them are straight along the first axis.
    is_along_axis = rng.chance(0.5)
    toward = List.filled_by(dimensions, axis => if is_along_axis and axis > 0 {
      0.0
    } else {
      rng.normal()
    })

    stretch = between(edit rng, 10.0, 10_000.0) / toward.sum(x => x * x).sqrt()
    locations.append(draw_site(toward.map(x => stretch * x), each_other, edit rng))
  }

  locations
}

fn draw_site(corner: [F64], count: Int, edit rng: Rng) -> List<List<F64>> {
  List.filled_by(count, _ => corner.map(x => x + rng.float()))
}
