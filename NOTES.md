# Notes

## Rules that must always hold
Rules 1 to 5 hold for a surface and for a blend.

1. A predicted variance is never negative, and never above its value before seeing data.
2. Any stabilizing noise is the smallest on the fixed ladder that works, and I'm told what it was.
3. The suggested location is one that I offered, and is the first of those that are worth the most. A
   candidate that's worth more by a margin that the arithmetic can resolve is never passed over.
   README.md says what a tie is.
4. The means and variances are those of the Gaussian process that I described. If they can't be
   computed, I get a failure, and never a NaN or an infinity.
5. The parts' contributions and the baseline add up to the predicted mean.
6. Tuning never leaves me with a less likely kernel than I gave, though a blend's member may be one.
7. Neither tuning nor a blend's member has a scale outside its limits, or changes a scale that I fixed,
   or a noise or a baseline that I gave.
8. A reading whose error is large enough makes no noticeable difference to the baseline, or to the
   means and variances of an untuned surface. README.md says how large an error can be.
9. A blend's answers are those that its listed members give by README.md's rules, so it's never surer
   than they are on average.

## Other rules
These are the ones that neither SPEC.md nor README.md gives.

### Conditioning
- A rung works if the matrix, scaled to a unit diagonal, has an estimated smallest eigenvalue of at
  least 1,000 times its size times the float epsilon. If no rung works, the call fails as `:unstable`.
- A worthless reading counts as one more row of the matrix when a rung is judged, so on crowded, exact
  data it can change the rung. There, rule 2 outranks rule 8.
- The parts are the terms of the outermost sum. `(a + b) * c` is one part.
- With no observations, the default baseline is 0.
- One bad location fails the whole call, and so does an empty list of candidates.

### Tuning
- The same arguments always give the same fit, and the same blend.
- If every value equals the baseline, as a single observation does by default, `fit` only moves the
  kernel within its limits, and the noise is 0 unless it was given. That also holds if exact readings
  equal the baseline, and the others are too doubtful to count.
- A tuned noise starts at a tenth of the values' root mean square distance from the baseline, which is
  weighted as the default baseline is, even if the baseline was given.
- A restart has to gain 0.001 in log likelihood to replace an earlier result, and `restarts: 0` only
  climbs from the given lengths and periods. The sites' lengths get one climb beyond the restarts.
- The scan for a period tries up to 1,000 on each side of the guess, or as many as there are
  observations if that's more. They're a quarter of a cycle apart over the observations. It climbs from
  the highest peak, and from one runner-up for each restart, up to three. After the restarts, it tries
  2 and 1.5 times the period, if that's at most 1.6 times the guess.
- On exact data with the noise left unknown, the likelihood jumps where the rung changes, and a climb
  may stop there. Giving `noise: 0.0` is faster, and gets closer to the peak.

### Limits
- Where a limit stops a scale, the other scales and the noise are tuned to suit it. I get no warning,
  even if the data contradicts the limit.
- Limits that were replaced, or are for a kind that the piece doesn't have, aren't judged.
- A call can fail as `:likelier_outside_limits` even for a scale that I left out, or for one reading.
- A scale whose two limits are equal isn't in doubt to a blend.

### Suggestions
- Improvement is measured from the best predicted mean at an observed location, or from the baseline
  if there's none. Ties allow for the rounding of each candidate's own mean and variance, and not for
  that of this best mean, which they all share.
- A candidate that was measured with noise, even a tiny tuned one, can be suggested again. Leave it
  out if that's of no use. One that was measured exactly is only suggested if it's first, and no
  other is surely worth anything.
- With stabilizing noise, a location that's only worthless by deduction, as on a line through three
  exact points, is ranked by the tiny variance that `predict` reports.
- A location that's whole periods from an exact reading is only worthless to a blend if it is to every
  member.

### Blends
- A member that can't be computed is left out. If that leaves none, or nothing is in doubt, the only
  member is `fit`'s surface. If one member's answer is out of range, the call fails.
- With no baseline given, the members come in pairs, which have the same scales and noise. Their
  baselines are one deviation to each side of what the readings put it at.
- Members can be more than 100 below tuning's log likelihood if an exact reading at a line's center
  equals the baseline. Tuning can then gain hundreds by shrinking the offset to almost nothing, and a
  blend needn't follow it.
- The beliefs overlook a reading whose error is over 1,000 times the size. The second least error adds
  at most 1,000 times what the size would be with the least. Along axes where the locations don't vary,
  a length or a slope is centered on the value that was given.
- Whether equal readings count goes by the root of the summed squares of a given noise and the least
  error. That size has to be above 0, and a reading counts if its error is at most 1,000 times it. So
  beside an exact reading, and with no noise given, errors don't give equal readings a size. Unless two
  count, the only member is `fit`'s surface.
