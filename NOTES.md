# Notes

## Open questions about the spec
- **With stabilizing noise, should locations that are only worthless by deduction tie?** They don't.
  Three exact points settle a line, but they need stabilizing noise, so an unmeasured location keeps
  the tiny variance that `predict` reports, and is ranked by it. The alternative is to count that
  variance as rounding, which would tie nearly every candidate on crowded data.
- **When the noise is tuned, at what noise is my kernel judged for rule 7?** At the one that `fit`
  reports. A kernel has no likelihood without a noise, and finding its best one would take a search.
- **Should `fit` climb from several periods, and take longer?** Its restarts all use the one that the
  scan liked best. With four bursts of observations 100 days apart, it took a weekly pattern for one of
  7.5 days in 6 of 30 trials. Each further period would add a climb to the nine or so that it makes.

## Rules that must always hold
1. A predicted variance is never negative, and never above its value before seeing data.
2. Any stabilizing noise is the smallest on the fixed ladder that works, and I'm told what it was.
3. The suggested location is one that I offered, and of those that are worth the most, it is the
   first. README.md says what a tie is.
4. A candidate that is worth more by a margin that the arithmetic can resolve is never passed over.
5. The means and variances are those of the Gaussian process that I described. If they can't be
   computed, I get a failure, and never a NaN or an infinity.
6. The parts' contributions and the baseline add up to the predicted mean.
7. Tuning never leaves me with a less likely kernel than I gave, and never moves a scale that I fixed.

## Other rules
- A rung works if the matrix, scaled to a unit diagonal, has an estimated smallest eigenvalue of at
  least 1,000 times its size times the float epsilon. If no rung works, the call fails as `:unstable`.
- The parts are the terms of the outermost sum. `(a + b) * c` is one part.
- If every value equals the baseline, as a single observation does by default, `fit` keeps the kernel
  as given, and the noise is 0 unless it was given. With no observations, the default baseline is 0.
- A tuned noise starts at a tenth of the values' root mean square distance from the baseline. If the
  given kernel is more likely than the tuned one at the noise that was found, `fit` returns it.
- The same arguments always give the same fit. A restart has to gain 0.001 in log likelihood to
  replace an earlier result, and `restarts: 0` only climbs from the given lengths and periods.
- The scan for a period tries up to 1,000 on each side of the guess, or as many as there are
  observations if that's more. They're a quarter of a cycle apart over the observations.
- On exact data with the noise left unknown, the likelihood jumps where the rung changes, and a climb
  may stop there. Giving `noise: 0.0` is faster, and gets closer to the peak.
- Improvement is measured from the best predicted mean at an observed location, or from the baseline
  if there's none. Ties allow for the rounding of each candidate's own mean and variance, and not for
  that of this best mean, which they all share.
- A candidate that was measured with noise, even a tiny tuned one, can be suggested again. Leave it
  out if that's of no use. One that was measured exactly is only suggested if it's first, and no
  other is surely worth anything.
- One bad location fails the whole call, and so does an empty list of candidates.
