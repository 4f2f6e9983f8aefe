# Notes

## Open questions about the spec
- **Which candidate is "most worth measuring next"?** By default it's the one where the surface is
  least certain. A caller who is after the highest or lowest value can ask for the greatest expected
  improvement instead.
- **Is the predicted variance that of the surface, or of a new measurement?** It's the surface's,
  without measurement noise, so that "its value before seeing data" is the kernel's own variance.
- **When does a rung of the ladder "work"?** When the covariance matrix can be factored, and is far
  enough from singular that rounding can't spoil the answers. Factoring alone can succeed by luck.
- **What is a tie?** Two candidates whose worths differ by less than one part in a billion. With
  exact equality, rounding would decide between candidates that are mirror images.

## Rules that must always hold
1. A predicted variance is never negative, and never above its value before seeing data.
2. Any stabilizing noise is the smallest on the fixed ladder that works, and I'm told what it was.
3. The suggested location is one that I offered, none is worth more, and a tie goes to the first.
4. The means and variances are those of the Gaussian process that I described. If they can't be
   computed, I get a failure, and never a NaN or an infinity.
5. The parts' contributions and the baseline add up to the predicted mean.
6. Tuning never leaves me with a less likely kernel than I gave, and never moves a scale that I fixed.
