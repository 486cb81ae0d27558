fn date(text: Str) -> Date { Date.parse(text) else panic("that's a date") }

const policy = Policy {
  id: 1,
  since: date("2020-01-01"),
  window_days: 30,
  min_violations: 3,
  min_per_100_hours: 7.5,
  appeal_days: 30,
}

fn is_met(violations: Int, hours: Hours) -> Bool { policy.is_met_by(violations, hours) }

test is_met {
  3, 40    => true  // exactly 7.5 per 100 hours
  3, 40.01 => false
  2, 1     => false
  3, 0     => true
  0, 0     => false
}

test "a window has its last day, and as many days as the policy says" {
  window = policy.window_ending(date("2026-06-30"))
  expect window.has(date("2026-06-01")) and window.has(date("2026-06-30"))
  expect not window.has(date("2026-05-31")) and not window.has(date("2026-07-01"))
}
