# Reviews

## 2027-01-07, after limits were added
I read the code, and called it from programs that aren't committed. The data below is from the limits
ticket. The *boreholes* are in README.md, and the *week* is 10.0, 12.3, 12.9, 11.3, 8.7, 7.1 and 7.7,
three times, on days 0 to 20. Each ± is one deviation.

I tried most of the ticket's cases, values in units from 1e-9 to 1e9, bad, equal and extreme limits,
scales that were left out, 0 to 600 observations, and the times of `fit` and `blend`. I also drew
about 2,600 seasons on a trend, most with limits or fixed scales, and 400 kernels with limits around
their best scales. Two periods were missed, and one of the 400 ended over 3 short in log likelihood.
Tuning those again lost nothing, and their blends weren't piled up at a limit. Nothing panicked, and I
saw no scale outside its limits.

### Bugs
**1. On large values, `fit` finds no signal if a product's factor has a fixed amplitude, and claims to
be almost certain.** Fixing one factor's amplitude at 1 is usual, and the ticket's case 2 does it.

```stet
kernel = Kernel.periodic(7.0).times(Kernel.smooth(30.0).fixing(:amplitude))
surface = surfaces.fit(week_in_millions, kernel)  // 10,000,000, 12,300,000, …
surface.predict([23.0])
```

- The right answer is 12,900,000, as on days 2, 9 and 16. A change of units should change nothing
  else, and with the values as 10.0, 12.3, … it answers 12.9. It's also right in millions if the
  amplitude is left free, or is limited to 1 to 1.
- It answers **10,000,000 ± 1,200**, the plain average, which is over 2,000 deviations off. It takes
  the whole pattern for a noise of 2,100,000, and its log likelihood is 192 below the right answer's.
- Giving the noise only puts it off. With the week times 1e8 and `noise: 5e7`, `fit` returns the
  kernel unchanged, and answers 1e9 where 1.286e9 ± 2.2e7 is right.
- It needs no period. Take the ticket's case 2, with the values times 100,000 and the noise left
  unknown. At (210, 600), it answers 1,321,700 ± 150, where 1,347,500 ± 59,200 is right, going by the
  values times 1 or 10,000. With 30 restarts, it found no signal for any of 20 seeds. With the values
  times 1e9 and `noise: 1e8`, it returns the kernel unchanged.
- `blend` gave sound answers on all of these.

**2. Minor: one reading is refused, where NOTES.md says that the kernel is moved within its limits.**
Fit the one reading 12.1 at [0], with `Kernel.smooth().limiting(:amplitude, 2.0, 5.0)` and
`noise: 0.1`. NOTES.md says that if every value equals the baseline, "`fit` keeps the kernel as given,
but for moving it within its limits", so the amplitude should be 2. That's what no readings give.
Instead it fails as `:likelier_outside_limits`. This depends on the first question below.

**3. Minor: with limits, `blend` takes longer beside `fit` than NOTES.md allows,** which is about ten
times as long, or a second. Take sin(x) at x = i / 30 for 300 values of i, with `noise: 0.0`, and
`Kernel.smooth().plus(Kernel.periodic(7.0).fixing(:period))`. Limit the length and the smoothness to
0.5 to 1, and the amplitudes to 0.9 to 1.1. `fit` took 0.06 s and `blend` 2.1 s, or about 35 times as
long. The wait is short, so the rule may be what should change.

### For the owner to decide
README.md or NOTES.md names each of these, but they could hurt a user.
- **Should a scale that I left out get my call refused?** On the boreholes with a noise of 0.1,
  `Kernel.smooth().limiting(:length, 250.0, 300.0)` fails as `:likelier_outside_limits`, and so does
  `Kernel.smooth(100.0).limiting(:amplitude, 2.0, 5.0)`. The scale that's blamed is the default of 1,
  which the caller never gave. Limits of 50 to 300 on the length work, so whether a program fails
  depends on its data. README.md says that scales can be left out, and the ticket only has bad limits
  fail. This is NOTES.md's first open question.
- **Should a blend of equal readings be so sure?** Blend 5000, 5000 and 5000 at x = 0, 1 and 2, with
  `Kernel.smooth()` and a noise of 100. At x = 50 it answers 5000 ± 1, which is the default amplitude.
  Make the last reading 5001, and it's ± 170. With an amplitude of 50 that's limited to 50 to 500, the
  only member is at the limit, and it's ± 50 against ± 175. Rounded readings can easily be equal.
- **Should a period's limits widen the search for it?** Fit the week with a noise of 0.5, and a period
  that's limited to 2 to 30. A guess of 12 or 20 gives 14, and a guess of 4 gives 3.5, with no warning.
  A period of 7 is 6 to 7 higher in log likelihood. The ticket asks for the most likely kernel within
  the limits.
- **Should limits that the data contradicts give a warning?** In the ticket's case 5, with the period
  limited to 6 to 6.8, 30 of a blend's 100 members are within 0.1% of 6.8. On day 23 it answers
  12.34 ± 0.24, though each reading on that day of the week was 12.9.

### Not a bug
bench/main.stet's check of the blend's suggestion was reported to fail on 600 observations. There, no
candidate comes near the best mean so far, so an uncertain corner has the greatest expected improvement.
The check asks for a candidate near the grid's highest value, which isn't the rule.

## 2027-01-07, a second look, away from limits
I read the code, and called it from programs that aren't committed. The code hasn't changed since the
review above, and I didn't retry its bugs. Below, a *series* has its values at x = 0, 1, 2 and so on,
and whatever isn't given is the default.

I tried repeated, worthless and distant readings, timestamps, locations with no coordinates, empty and
repeated axes, and extreme `search` settings. I also drew about 1,000 known surfaces of 17 kinds, with
the scales left out, 8,400 blends of exact or nearly exact data, and 2,000 suggestions. Nothing
panicked, and the contributions that I checked added up. Tuning found the peak for up to eight axes in
different units, two lengths at once, and seasons that grow, drift or vary over space. It only missed
on the layouts of bug 1.

### Bugs
**1. One distant reading makes `fit` and `blend` miss a site's whole signal, if the length is left out.**
README.md says that it can be. Take a site that's 400 m wide, in degrees: for i and j from 0 to 4, the
value at (i / 1000, j / 1000) is 10 + sin(i) + cos(j), rounded to one place. Add a reading of 10.0 at
(3, 0), and use `Kernel.smooth()`.

- At (0.001, 0), where 11.8 was read, the right answer is 11.82 ± 0.03. `fit` gives that without the
  distant reading, and also with it, from `Kernel.smooth(0.001)`.
- `fit` answers **10.115 ± 0.00003**, the plain average, and its log likelihood is 39 below the right
  answer's. `blend` answers **10.12 ± 0.19**, which is 9 deviations off.
- README.md says that tuning can miss the highest peak, but here more effort doesn't help. With 100
  restarts, `fit` was wrong for all of 20 seeds, and `blend` for 13.
- `fit` is as wrong if the distant reading is at (1, 0), or has an error of 1e6. With the locations
  times 100 it's right, so the units matter. It's also right with `noise: 0.1`.
- Two sites can do the same. With 40 readings on a line, in two clusters that were 1,000 times their
  width apart, `fit` ended over 5 short in log likelihood in 11 of 60 draws.

**2. `blend` can give absurd answers on exact data, for a product with a line in it.** Take the series
0, 4.9, 19.6, … 592.9, which is 4.9 x² for x = 0 to 11, with `noise: 0.0` and a cubic kernel,
`Kernel.linear().times(Kernel.linear()).times(Kernel.linear())`.

- The right answers are 592.9 at x = 11, which was measured exactly, and 705.6 at x = 12, where `fit`
  gives 705.6 ± 0.001.
- `blend` answers **1,169 ± 580** at x = 11, and 1,484 ± 784 at x = 12. One member's log likelihood is
  -2e47, against `fit`'s 36, though README.md says that they're drawn in proportion to the beliefs times
  the likelihood. Of 20 seeds, 11 gave a member over a million below `fit`, and 5 a mean over 5% off.
- With the noise left unknown, it answers 1,293 ± 762 at x = 12. It was sound with `noise: 0.01`, with
  a baseline of 200, and with the lines centered on 5.5.
- It's far worse if the kernel doesn't quite suit the data. Take the series 1.0, 1.1, 1.2, 1.3, 1.5,
  1.6, 1.8, 2.0, 2.2, 2.5, 2.7 and 3.0, with `noise: 0.0` and a season that grows,
  `Kernel.linear().times(Kernel.periodic(4.0).fixing(:period))`. At x = 12, `fit` answers 2.65 ± 0.23,
  and `blend` answers **-2.4e71 ± 4.2e71**.

### For the owner to decide
The first two follow from the likelihood, and NOTES.md gives the third's rule. Each could hurt a user.
- **Should one repeat that agrees make every reading exact?** Blend the series 10.2, 9.6, 10.5, 10.1,
  9.4, 10.3, 9.9, 10.6, 9.7 and 10.0, with `Kernel.smooth()`. At x = 4 it answers 9.80 ± 0.30. Add 10.1
  at x = 3 again, and it's **9.4 ± 0.000003**, though with 10.2 there it's 9.71 ± 0.31. A row that's
  listed twice does this, and so do rounded readings that happen to agree. In 100 noisy surveys of ten
  readings, listing one twice cut a blend's coverage at the measured locations from 91% to 7%. It held
  up between them. `fit` collapses too, and README.md doesn't warn of it.
- **Should exact readings that disagree be refused?** Fit the series 20.1, 20.6, 21.0, 20.7, 20.2, 19.6,
  19.2 and 19.4, and also 21.1 at x = 2, with `Kernel.smooth()` and `noise: 0.0`. Tuning raises the
  amplitude to 34,800, so that the stabilizing noise covers the difference. It answers 24.0 ± 1.0 at
  x = 10, and **59 ± 6** at x = 15. Without the repeat, both are 20.1 ± 0.5. `blend` gives 97 ± 44 at
  x = 15. `jitter()` is only 1e-11, though `jitter_deviation()` does show 0.11.
- **Should a worthless reading set the best mean so far?** Fit the series 1.0, 2.1, 2.9 and 4.0, with
  `noise: 0.1` and `Kernel.linear().plus(Kernel.smooth(1.0, 0.5))`. To maximize among 4, 5 and -30, it
  suggests 5. Add a reading of 0 at x = 10 with an error of 1e9, and the predictions barely move, but it
  suggests **-30**, where it predicts -27 ± 3. The line's forecast at 10 now counts as achieved. Rule 8
  only covers the baseline, means and variances.
