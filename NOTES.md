# Notes

## Rules that must always hold
1. A predicted variance is never negative, and never above its value before seeing data.
2. Any stabilizing noise is the smallest on the fixed ladder that works, and I'm told what it was.
3. The suggested location is one that I offered, and of those that are worth the most, it is the
   first. README.md says what a tie is.
4. A candidate that is worth more by a margin that the arithmetic can resolve is never passed over.
5. The means and variances are those of the Gaussian process that I described. If they can't be
   computed, I get a failure, and never a NaN or an infinity.
6. The parts' contributions and the baseline add up to the predicted mean.
7. Tuning never leaves me with a less likely kernel than I gave, and never moves a scale that I fixed.
8. A reading whose error is large enough makes no noticeable difference to the baseline, or to the
   means and variances of an untuned surface.
9. A blend's answers are those that its listed members give by README.md's rules, so it's never surer
   than they are on average.
10. Rules 1 to 6 hold for a blend too.
11. No member of a blend changes a scale that I fixed, or a noise or a baseline that I gave. A member
    may be less likely than the kernel that I gave.
12. Tuning never gives me a scale outside its limits, and no member of a blend has one.

## Other rules
- A rung works if the matrix, scaled to a unit diagonal, has an estimated smallest eigenvalue of at
  least 1,000 times its size times the float epsilon. If no rung works, the call fails as `:unstable`.
- A worthless reading counts as one more row of the matrix when a rung is judged, so on crowded, exact
  data it can change the rung. There, rule 2 outranks rule 8.
- An error above about 1e154 fails as `:out_of_range`, so "large enough" in rule 8 stops there.
- The parts are the terms of the outermost sum. `(a + b) * c` is one part.
- If every value equals the baseline, as a single observation does by default, `fit` keeps the kernel
  as given, but for moving it within its limits, and the noise is 0 unless it was given. That also
  holds if exact readings equal the baseline, and the others are too doubtful to count. With no
  observations, the default baseline is 0.
- A tuned noise starts at a tenth of the values' root mean square distance from the baseline, which is
  weighted as the default baseline is, even if the baseline was given.
- The values' units change nothing else, so long as each product has a factor that's free to make up
  the size. In drawn trials with units from 1e-9 to 1e9, at most 1 fit in 20 ends more than 3 in log
  likelihood below the same fit in plain units.
- Distant readings don't hide a site from a length that I left out. In drawn trials with one or two
  readings 10 to 10,000 widths from a site, or with two sites that far apart, in any units, at most 1
  fit in 20 ends more than 3 below the fit from a good rough length. Where there are sites, a search
  with restarts makes one more climb, from lengths that suit them.
- With a tuned noise, the given kernel is judged for rule 7 at the noise that `fit` reports. If it's
  more likely there than the tuned one, `fit` returns it.
- The same arguments always give the same fit. A restart has to gain 0.001 in log likelihood to
  replace an earlier result, and `restarts: 0` only climbs from the given lengths and periods.
- The scan for a period tries up to 1,000 on each side of the guess, or as many as there are
  observations if that's more. They're a quarter of a cycle apart over the observations. It climbs from
  the highest peak, and from one runner-up for each restart, up to three. After the restarts, it tries
  2 and 1.5 times the period, if that's at most 1.6 times the guess.
- On exact data with the noise left unknown, the likelihood jumps where the rung changes, and a climb
  may stop there. Giving `noise: 0.0` is faster, and gets closer to the peak.
- Improvement is measured from the best predicted mean at an observed location, or from the baseline
  if there's none. Ties allow for the rounding of each candidate's own mean and variance, and not for
  that of this best mean, which they all share.
- A candidate that was measured with noise, even a tiny tuned one, can be suggested again. Leave it
  out if that's of no use. One that was measured exactly is only suggested if it's first, and no
  other is surely worth anything.
- With stabilizing noise, a location that's only worthless by deduction, as on a line through three
  exact points, is ranked by the tiny variance that `predict` reports.
- One bad location fails the whole call, and so does an empty list of candidates.
- The same arguments give the same blend. A member that can't be computed is left out, and if that
  leaves none, the only member is `fit`'s surface.
- A blend only holds surfaces that my observations leave plausible, even if they're exact. In drawn
  trials, no member is more than 100 below tuning's log likelihood. The exception is an exact reading at
  a line's center that equals the baseline. Tuning can then gain hundreds by shrinking the offset to
  almost nothing, and a blend needn't follow it.
- With no baseline given, a blend's members come in pairs, which have the same scales and noise. Their
  baselines are one deviation to each side of what the readings put it at.
- A blend's beliefs overlook a reading whose error is over 1,000 times the size. The second least
  error adds at most 1,000 times what the size would be with the least. Along axes where the locations
  don't vary, a length or a slope is centered on the value that was given.
- A location that's whole periods from an exact reading is only worthless to a blend if it is to every
  member. If one member's answer is out of range, the call fails.
- A blend treats equal values as it treats nearly equal ones, if a given noise or their errors give them
  a size, and two or more readings count. That size is the root of the summed squares of the noise and
  the least error, and a reading counts if its error is at most 1,000 times that. On other values that
  don't vary, or if nothing is in doubt, a blend's only member is `fit`'s surface.
- Beside an exact reading, and with no noise given, errors don't give equal readings a size.
- `blend` refuses what `fit` refuses, in the same way.
- Over drawn trials with 5, 10 and 20 observations, two of a blend's deviations cover at least 85% of
  the surface. Its average deviation is at most 1.5 times its root mean square error, and that error
  is at most 1.2 times `fit`'s.
- Up to 300 observations, and for a kernel with no limits, `blend` takes at most about ten times as long
  as `fit`, or a second.
- Limits include their ends. Where one stops a scale, the other scales and the noise are tuned to suit
  it. Tuned kernels and a blend's members keep their limits.
- Limits stay with the piece that they were put on, and apply to each of its scales of that kind. New
  ones replace both of the earlier ones, so giving neither removes them.
- A limit has to be positive and finite, and the least can't be above the greatest. Otherwise `fit`,
  `blend` and `condition` fail as `:bad_limits`, with the kind. Limits that were replaced, or are for a
  kind that the piece doesn't have, aren't judged.
- A scale outside its limits is tuned from the nearest one. If it's fixed, or my kernel is more likely
  than what's found within the limits, any answer would break rule 7 or rule 12, so `fit` and `blend`
  fail. They do so even for a scale that I left out, or for one reading.
- Sound limits don't change what `condition` answers, even if a scale is outside them.
- Limits only narrow the scan for a period, so its guess still has to be within a factor of about 1.5.
  Limits give no warning, even if the data contradicts them.
- A blend's members are spread over the plausible values within the limits, and not piled up at an
  end, unless the data rules out all but the values near it. A scale whose two limits are equal isn't
  in doubt.
