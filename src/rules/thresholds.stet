// The inspectorate's test for a repeat offender.
import json { Json }
import sql { Row }
import time { Date }
import ./dated { Dated }

pub type Hours = Decimal(2)

pub type PerHundredHours = Decimal(2)

// These upper limits are far past any real policy. They keep dates and products in range.
pub type Rate = PerHundredHours where 0 <= it <= 1_000_000
pub type WindowDays = Int where 1 <= it <= 36_525
pub type AppealDays = Int where 0 <= it <= 36_525

pub type MinViolations = Int where it >= 1

// Which day of a violation has to be in the window: the one on which it last became final, or the
// one on which it occurred.
pub type CountBy = final_day | violation_day
pub CountBy is Json
pub CountBy is Row

pub data Policy is Row {
  id: Int,
  since: Date,
  window_days: WindowDays,
  min_violations: MinViolations,
  min_per_100_hours: Rate,
  appeal_days: AppealDays,
  count_by: CountBy = :violation_day,
}

// Replies leave out `violation_day`, so that evidence from before there was a choice gains no
// field.
pub Policy is Json { omits_defaults = true }

pub Policy is Dated {
  fn starts_on(self) -> Date { @since }
  fn entry_id(self) -> Int { @id }
}

// Both ends are included.
pub data Window is Json { first_day: Date, last_day: Date }

pub fn Window.has(self, day: Date) -> Bool { @first_day <= day <= @last_day }

pub fn Window.overlaps(self, other: Window) -> Bool {
  @first_day <= other.last_day and other.first_day <= @last_day
}

// From the earlier start to the later end.
pub fn Window.joined(self, other: Window) -> Window {
  Window { first_day: min(@first_day, other.first_day), last_day: max(@last_day, other.last_day) }
}

pub fn Policy.window_ending(self, last_day: Date) -> Window {
  claim result.last_day == last_day
  claim time.days_between(result.first_day, last_day) + 1 == @window_days

  first_day = last_day.plus_days(1 - @window_days) else panic("no date is near the year 0")
  Window { first_day, last_day }
}

// The rates are compared by multiplying, so nothing is rounded, and no hours at all is no excuse.
pub fn Policy.is_met_by(self, violations: Int, hours: Hours) -> Bool {
  // The rate and the hours are each in hundredths.
  claim result
    == (violations >= @min_violations
      and violations * 100 * 100 * 100 >= @min_per_100_hours.units * hours.units)

  // A clean record never makes a repeat offender.
  claim if violations == 0 { not result }

  violations >= @min_violations
    and i128(violations) * 1_000_000 >= i128(@min_per_100_hours.units) * i128(hours.units)
}

// Losing an appeal can't clear a company, and winning one can't get it listed.
pub proof fn more_violations_never_help(policy: Policy, fewer: Int, more: Int, hours: Hours) {
  require fewer <= more
  claim if policy.is_met_by(fewer, hours) { policy.is_met_by(more, hours) }
}
