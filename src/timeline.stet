// How each party's right arose, shrank and expired, day by day.

import time { Date }
import ./accounts { Account, Line }
import ./job { Job }
import ./money { Amount }
import ./standing { Standing }
import ./waivers { Debt, Waiver, waived_amounts }

// A day on which someone's right to a piece of work changed.
pub data Day { date: Date, changes: List<Change>, exposure: Amount }

// `before` and `after` are equal if one right arose as another of the same size ended.
pub data Change { party: Text, before: Amount, after: Amount, causes: List<Cause> }

pub table Cause | text: Str {
  work          | "new work"
  paid          | "paid"
  unpaid        | "payment undone"
  moved         | "payment moved to other work"
  waived        | "waived"
  unwaived      | "waiver undone"
  missed_notice | "missed notice"
  expired       | "expired"
  revived       | "time to file restarted"
}

// Goes from the start of the job through `last`. If that's in the future, it shows what happens
// if nothing is added to the history.
pub fn timeline(job: Job, last: Date) -> List<Day> {
  var days = List<Day>()
  var date = job.event_dates.first() else return days
  var before = Standing(job, date).accounts.map(account => Account { ..account, lines: [] })
  while date <= last {
    standing = Standing(job, date)
    var changes = List<Change>()
    for at, account in standing.accounts {
      if change(before[at], account, job.parties[at].waivers, date) is some(found) {
        changes.push(found)
      }
    }

    if not changes.is_empty() {
      days.push(Day { date, changes, exposure: standing.exposure })
    }

    date = next_day_of_interest(job, standing) else break
    before = standing.accounts
  }

  days
}

// A claim changes only when something happens, or on the day after a deadline.
fn next_day_of_interest(job: Job, standing: Standing) -> Date? {
  var dates = copy job.event_dates
  for account in standing.accounts {
    for deadline in [account.filing_deadline, account.notice_due] {
      if deadline is some(last_day) and last_day.plus_days(1) is some(next) { dates.push(next) }
    }
  }

  dates.filter(date => date > standing.date).min()
}

// It goes piece by piece, since in a party's totals one change can hide another. `after` has the
// same work as `before`, and perhaps some that's newer.
fn change(before: Account, after: Account, waivers: [Waiver], today: Date) -> Change? {
  positions = List.filled_by(after.lines.size, at => at)
  if not positions.any(at => has_changed(before.lines.get(at), after.lines[at])) { return none }

  // A waiver releases only what's unpaid, so a payment changes what's waived too. This is what
  // would be waived now if no waiver had taken effect or come undone.
  debts =
    after.lines.map(line => Debt { date: line.work.date, amount: line.work.amount - line.paid })
  still_waived = today.plus_days(-1).map(yesterday => waived_amounts(waivers, debts, yesterday))
    else List<Amount>.filled(debts.size, 0)

  is_paid_the_same = after.paid() == before.paid()
  found = positions.flat_map(
    at => causes(before.lines.get(at), after.lines[at], still_waived[at], is_paid_the_same)
  )
  Change {
    party: after.name,
    before: before.claimable(),
    after: after.claimable(),
    causes: Cause.all.filter(cause => found.has(cause)),
  }
}

fn has_changed(before: read Line?, after: Line) -> Bool {
  after.claimable() != (before?.claimable() else 0)
}

// Says what changed the right to one piece of work. `before` is none if the work is new.
fn causes(
  before: read Line?,
  after: Line,
  still_waived: Amount,
  is_paid_the_same: Bool,
) -> List<Cause> {
  // Time ran out before the day began, so nothing that happened since is a reason.
  if after.lapse is some(lapse) {
    if not has_changed(before, after) { return [] }
    return [if lapse is :expired { Cause.expired } else { Cause.missed_notice }]
  }

  if not has_changed(before, after) and after.waived == still_waived { return [] }

  was_paid = before?.paid else 0
  Cause.all.filter(cause => match cause {
    :work => before is none
    :paid => not is_paid_the_same and after.paid > was_paid
    :unpaid => not is_paid_the_same and after.paid < was_paid
    :moved => is_paid_the_same and after.paid != was_paid
    :waived => after.waived > still_waived
    :unwaived => after.waived < min(before?.waived else 0, still_waived)
    :revived => before?.lapse == :expired
    :missed_notice | :expired => false
  })
}
