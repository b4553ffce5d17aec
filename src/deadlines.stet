// The local deadlines for giving notice and for filing a lien.
//
// A deadline is the last day on which something can be done. It's none if there's no end in sight,
// because its clock hasn't started or because it falls after the year 9999.

import json { Json }
import time { Date }

pub type Days = Size

pub data Rules {
  // None if nobody has to give notice to keep their right.
  notice: NoticeRule? = none,
  filing: FilingRule,
  // None if the owner can't shorten the time to file.
  completion_notice: CompletionNoticeRule? = none,
  // Whether a deadline on a Saturday or a Sunday moves to Monday. One on a holiday always moves.
  weekends_extend: Bool = true,
  holidays: List<Date> = [],
}

pub data NoticeRule { days: Days, if_late: LateNotice }

pub type LateNotice =
  | reaches_back  // It still protects the work of the last `days` days, and all later work.
  | forfeits      // It protects nothing unless it's given within `days` of the first work.

pub data FilingRule { days: Days, after: FilingClock }
pub type FilingClock = last_work | completion

// A notice of completion that's recorded within `within_days` of completion leaves `direct_days`
// for those whom the owner hired, and `other_days` for everyone else.
pub data CompletionNoticeRule { within_days: Days, direct_days: Days, other_days: Days }

Rules is Json

// When the job was finished, and when the owner recorded a notice of that.
pub data Completion { date: Date, noticed: Date? = none }

// Whether the time to act is over by `today`. It lasts through the first open day that's at least
// `days` after `start`. This and the next two state the rules apart from the code that counts.
spec fn Rules.has_run_out(self, start: Date, days: Days, today: Date) -> Bool {
  any day: Date {
    time.days_between(start, day) >= days and @is_open(day) and day < today
  }
}

spec fn Rules.is_open(self, day: Date) -> Bool {
  not @holidays.has(day) and (day.weekday() <= 5 or not @weekends_extend)
}

pub spec fn Rules.is_too_late_for_notice(
  self,
  first_work: Date,
  worked: Date,
  today: Date,
) -> Bool {
  @notice is some(rule)
    and @has_run_out(if rule.if_late is :forfeits { first_work } else { worked }, rule.days, today)
}

pub spec fn Rules.is_too_late_to_file(
  self,
  is_direct: Bool,
  last_work: Date,
  completion: Completion?,
  today: Date,
) -> Bool {
  (@filing.after is :last_work and @has_run_out(last_work, @filing.days, today))
    or (@filing.after is :completion
      and completion is some(done)
      and @has_run_out(done.date, @filing.days, today))
    or (@completion_notice is some(rule)
      and completion is some(done)
      and done.noticed is some(noticed)
      and not @has_run_out(done.date, rule.within_days, noticed)
      and @has_run_out(noticed, if is_direct { rule.direct_days } else { rule.other_days }, today))
}

pub fn has_passed(deadline: Date?, today: Date) -> Bool {
  // The day of the deadline is still in time.
  claim result == (deadline is some(last_day) and today > last_day)

  deadline is some(last_day) and last_day < today
}

fn Rules.is_closed(self, day: Date) -> Bool {
  (@weekends_extend and day.weekday() >= 6) or @holidays.has(day)
}

// Counts `days` from the day after `start`, and then moves past any weekend or holiday.
fn Rules.deadline(self, start: Date, days: Days) -> Date? {
  claim if result is some(last_day) {
    time.days_between(start, last_day) >= days and not @is_closed(last_day)
  }

  claim every today: Date {
    has_passed(result, today) == @has_run_out(start, days, today)
  }

  var day = try start.plus_days(days)
  while @is_closed(day) {
    invariant time.days_between(start, day) >= days
    invariant not @has_run_out(start, days, day)

    day = try day.plus_days(1)
  }

  day
}

// Returns the last day to give a notice that protects the work done on `worked`.
pub fn Rules.notice_deadline(self, first_work: Date, worked: Date) -> Date? {
  // Nobody gets less than the full number of days.
  claim if result is some(last_day) {
    @notice is some(rule)
      and time.days_between(if rule.if_late is :forfeits { first_work } else { worked }, last_day)
        >= rule.days
  }

  claim every today: Date {
    has_passed(result, today) == @is_too_late_for_notice(first_work, worked, today)
  }

  rule = try @notice
  match rule.if_late {
    :reaches_back => @deadline(worked, rule.days)
    :forfeits => @deadline(first_work, rule.days)
  }
}

// Returns the last day on which a party can file. `is_direct` says that the owner hired it.
pub fn Rules.filing_deadline(
  self,
  is_direct: Bool,
  last_work: Date,
  completion: Completion?,
) -> Date? {
  // Nobody gets less than the full number of days, by one rule or the other.
  claim if result is some(last_day) {
    (@filing.after is :last_work and time.days_between(last_work, last_day) >= @filing.days)
      or (@filing.after is :completion
        and completion is some(done)
        and time.days_between(done.date, last_day) >= @filing.days)
      or (@completion_notice is some(rule)
        and completion?.noticed is some(noticed)
        and time.days_between(noticed, last_day)
          >= if is_direct { rule.direct_days } else { rule.other_days })
  }

  claim every today: Date {
    has_passed(result, today) == @is_too_late_to_file(is_direct, last_work, completion, today)
  }

  usual = match @filing.after {
    :last_work => @deadline(last_work, @filing.days)
    :completion => @deadline((try completion).date, @filing.days)
  }

  shortened = @shortened_deadline(is_direct, completion) else return usual
  if has_passed(usual, shortened) { usual } else { shortened }
}

// Returns the deadline that a notice of completion sets, if one was recorded in time.
fn Rules.shortened_deadline(self, is_direct: Bool, completion: Completion?) -> Date? {
  rule = try @completion_notice
  done = try completion
  noticed = try done.noticed
  if has_passed(@deadline(done.date, rule.within_days), noticed) { return none }
  @deadline(noticed, if is_direct { rule.direct_days } else { rule.other_days })
}
