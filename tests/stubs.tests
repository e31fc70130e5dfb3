// Trimming the few meters by which noise pokes a route into a side street.

import tracematch { Options, TraceProblem, match_trace }
import ./helpers { courier, road }

test "a max_stub that's out of range is refused by name" {
  _ = match_trace(road(), [], Options { ..courier, max_stub: each(0.0, 1e9) })
  bad = Options { ..courier, max_stub: each(-1.0, 2e9, F64.nan(), F64.infinity()) }
  expect match_trace(road(), [], bad) fails :bad_max_stub
  expect "{TraceProblem.bad_max_stub}".starts_with("max_stub ")
}
