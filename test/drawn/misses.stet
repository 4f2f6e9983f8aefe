// Counts the fits that end far below the log likelihood that they should reach.

import surfaces { Problem }

// A fit that ends further below than this has missed its peak.
const greatest_shortfall = 3.0

pub data Misses { count: Int, fit_count: Int }

// The log likelihood that one fit reached, and the one that it should have.
pub data Outcome { actual: F64, expected: F64 }

pub fn among(fit_count: Size, next_fit: fn() -> Outcome fails Problem) -> Misses fails Problem {
  var count = 0
  for _ in 0..fit_count {
    outcome = next_fit()
    if outcome.actual < outcome.expected - greatest_shortfall { count += 1 }
  }

  Misses { count, fit_count }
}

// The search is local, so 1 fit in 20 may miss.
pub fn Misses.are_too_many(self) -> Bool { @count > @fit_count / 20 }

Misses is Shown {
  fn text(self) -> Text { "missed {@count} of {@fit_count}" }
}
