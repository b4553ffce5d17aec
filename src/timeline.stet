// How each party's right arose, shrank and expired, day by day.

import time { Date }
import ./accounts { Account }
import ./job { Job }
import ./money { Amount }
import ./standing { Standing }

// A day on which a claim or the total exposure changed. The exposure can change by itself, when a
// claim moves onto or off work that others claim too.
pub data Day { date: Date, changes: List<Change>, exposure: Amount }

pub data Change { party: Text, before: Amount, after: Amount, causes: List<Cause> }

pub table Cause | text: Str {
  work          | "new work"
  paid          | "paid"
  unpaid        | "payment undone"
  moved         | "payment moved to other work"
  waived        | "waived"
  unwaived      | "waiver undone"
  missed_notice | "missed notice"
  expired       | "expired"
  revived       | "time to file restarted"
}

// Goes from the start of the job through `last`. If that's in the future, it shows what happens
// if nothing is added to the history.
pub fn timeline(job: Job, last: Date) -> List<Day> {
  var days = List<Day>()
  var date = job.event_dates.first() else return days
  var before = Standing(job, date).accounts.map(account => Account { ..account, lines: [] })
  while date <= last {
    standing = Standing(job, date)
    var changes = List<Change>()
    for at, account in standing.accounts {
      if change(before[at], account) is some(found) { changes.push(found) }
    }

    if not changes.is_empty() or standing.exposure != (days.last()?.exposure else 0) {
      days.push(Day { date, changes, exposure: standing.exposure })
    }

    date = next_day_of_interest(job, standing) else break
    before = standing.accounts
  }

  days
}

// A claim changes only when something happens, or on the day after a deadline.
fn next_day_of_interest(job: Job, standing: Standing) -> Date? {
  var dates = copy job.event_dates
  for account in standing.accounts {
    for deadline in [account.filing_deadline, account.notice_due] {
      if deadline is some(last_day) and last_day.plus_days(1) is some(next) { dates.push(next) }
    }
  }

  dates.filter(date => date > standing.date).min()
}

fn change(before: Account, after: Account) -> Change? {
  if before.claimable() == after.claimable() { return none }
  Change {
    party: after.name,
    before: before.claimable(),
    after: after.claimable(),
    causes: Cause.all.filter(cause => cause.explains(before, after)),
  }
}

// Paying for work that was waived, or had lapsed, moves it out of those totals. So a fall in one of
// them is only a cause if the claim rose.
fn Cause.explains(self, before: Account, after: Account) -> Bool {
  rose = after.claimable() > before.claimable()
  match self {
    :work => after.worked() > before.worked()
    :paid => after.paid() > before.paid()
    :unpaid => after.paid() < before.paid()
    :moved => after.paid() == before.paid() and has_moved_payments(before, after)
    :waived => not rose and after.waived() > before.waived()
    :unwaived => rose and after.waived() < before.waived() and after.paid() <= before.paid()
    :missed_notice => not rose and after.lapsed(:missed_notice) > before.lapsed(:missed_notice)
    :expired => not rose and after.lapsed(:expired) > before.lapsed(:expired)
    :revived => rose and after.lapsed(:expired) < before.lapsed(:expired)
  }
}

// `after` has the same work as `before`, and perhaps some that's newer.
fn has_moved_payments(before: Account, after: Account) -> Bool {
  before.lines.map(line => line.paid) != after.lines[..before.lines.size].map(line => line.paid)
}
