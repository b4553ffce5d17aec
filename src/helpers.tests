// What the tests of several modules share.

import time { Date }
import ./deadlines { FilingRule, NoticeRule, Rules }
import ./job { Job }
import ./money { Amount }
import ./records {
  Event, Hire, Milestone, Name, NoticeEntry, PaymentEntry, Records, WaiverEntry, WorkEntry,
}
import ./standing { Standing }

// Returns a day of 2026, given as in "03-15". March 1 is a Sunday.
pub fn day(month_and_day: Str) -> Date {
  Date.parse("2026-{month_and_day}") else panic("a test names a real day")
}

// Notice is due in 20 days, and a lien 90 days after completion.
pub fn usual_rules() -> Rules {
  Rules {
    notice: NoticeRule { days: 20, if_late: :reaches_back },
    filing: FilingRule { days: 90, after: :completion },
  }
}

// The owner hired a builder and a painter. The builder hired a lumber yard and a plumber, who buys
// from a pipe shop.
pub fn usual_parties() -> List<Hire> {
  [
    Hire { name: "builder", hired_by: "owner" },
    Hire { name: "lumber", hired_by: "builder" },
    Hire { name: "plumber", hired_by: "builder" },
    Hire { name: "pipes", hired_by: "plumber" },
    Hire { name: "painter", hired_by: "owner" },
  ]
}

pub fn job_with(history: List<Event>, rules: Rules = usual_rules()) -> Job {
  Job(Records { rules, parties: usual_parties(), history })
}

pub fn work(date: Str, party: Str, amount: Amount, includes: Amount? = 0) -> Event {
  :work(WorkEntry { date: day(date), party, amount, includes })
}

// The payment's id is its payee and its date, as in "lumber 03-15".
pub fn payment(
  date: Str,
  to: Str,
  amount: Amount,
  from: Name? = none,
  cleared: Str? = none,
  bounced: Str? = none,
) -> Event {
  :payment(PaymentEntry {
    id: "{to} {date}",
    date: day(date),
    from,
    to,
    amount,
    cleared: cleared.map(each => day(each)),
    bounced: bounced.map(each => day(each)),
  })
}

// A payment that clears on the day it's made.
pub fn cash(date: Str, to: Str, amount: Amount, from: Name? = none) -> Event {
  payment(date, to, amount, from, cleared: date)
}

pub fn unconditional(date: Str, party: Str, through: Str, except: Amount = 0) -> Event {
  :unconditional_waiver(WaiverEntry { date: day(date), party, through: day(through), except })
}

pub fn conditional(
  date: Str,
  party: Str,
  through: Str,
  payment_id: Name?,
  amount: Amount? = none,
) -> Event {
  :conditional_waiver(WaiverEntry {
    date: day(date),
    party,
    through: day(through),
    amount,
    payment: payment_id,
  })
}

// The same waiver, marked as final.
pub fn final(waiver: Event) -> Event {
  match waiver {
    :conditional_waiver(entry) => :conditional_waiver(WaiverEntry { ..entry, final: true })
    :unconditional_waiver(entry) => :unconditional_waiver(WaiverEntry { ..entry, final: true })
    else => panic("only a waiver can be final")
  }
}

pub fn notice(date: Str, party: Str, estimate: Amount? = none) -> Event {
  :notice(NoticeEntry { date: day(date), party, estimate })
}

pub fn completion(date: Str) -> Event { :completion(Milestone { date: day(date) }) }
pub fn completion_notice(date: Str) -> Event { :completion_notice(Milestone { date: day(date) }) }

// Sums up a day, as in "builder 80, lumber 80: 80", which ends with the total exposure.
pub fn claims(job: Job, date: Str) -> Text {
  standing = Standing(job, day(date))
  parts = standing.accounts
    .filter(account => account.claimable() > 0)
    .map(account => "{account.name} {short(account.claimable())}")
  "{parts.join(", ")}: {short(standing.exposure)}"
}

pub fn short(amount: Amount) -> Text { amount.text().without_trailing_zeros() }
