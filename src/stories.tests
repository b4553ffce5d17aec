// Small generated jobs. They have few days, parties and dollars, so that their events collide.

import time { Date }
import ./deadlines { CompletionNoticeRule, FilingClock, FilingRule, LateNotice, NoticeRule, Rules }
import ./helpers { day, job_with }
import ./job { Job }
import ./money { Usd }
import ./records { Event, Milestone, NoticeEntry, PaymentEntry, WaiverEntry, WorkEntry }

// The parties of `usual_parties`, in the same order.
pub type Who = builder | lumber | plumber | pipes | painter

// Day 0 is a Sunday.
pub type Day = Int where 0 <= it <= 9
pub type Delay = Int where 0 <= it <= 4
pub type Dollars = Int where 0 <= it <= 6

pub data Story {
  law: Law,
  work: List<Labor>,
  notices: List<(Who, Day)>,
  checks: List<Check>,
  // These are unconditional. A conditional one comes with its check.
  waivers: List<Release>,
  // Each is a day, and how much later a notice of it was recorded.
  completions: List<(Day, Delay?)>,
}

pub data Law {
  notice: (Delay, LateNotice)?,
  filing_days: Day,
  filing_after: FilingClock,
  // The days to record it in, and those that it leaves for direct parties and for others.
  completion_notice: (Delay, Delay, Delay)?,
  weekends_extend: Bool,
  holiday: Day,
}

pub data Labor { who: Who, day: Day, dollars: Dollars }
pub data Release { who: Who, signed: Day, through: Day, except: Dollars }

pub data Check {
  to: Who,
  day: Day,
  dollars: Dollars,
  // How many contractors it goes past. If there aren't that many, it's the owner's.
  skips: Delay,
  clears_after: Delay?,
  bounces_after: Delay?,
  // Left out of the job unless the check reaches its signer.
  waiver: Release?,
}

// Returns the party and the contractors above it, from the bottom up.
pub fn Who.chain(self) -> List<Who> {
  match self {
    :builder | :painter => [self]
    :lumber | :plumber => [self, :builder]
    :pipes => [:pipes, :plumber, :builder]
  }
}

pub fn Check.reaches(self) -> List<Who> { copy @to.chain().first_items(@skips + 1) }
pub fn Check.cleared(self) -> Int? { @day + (try @clears_after) }
pub fn Check.bounced(self) -> Int? { (@cleared() else @day) + (try @bounces_after) }

// Every event is over by this day, and every deadline by `last_day`.
pub const last_event_day = 17
pub const last_day = 25

pub fn date_of(number: Int) -> Date {
  day("03-01").plus_days(number) else panic("a story's days are few")
}

pub fn Story.job(self) -> Job { job_with(@history(), @law.rules()) }

pub fn Law.rules(self) -> Rules {
  Rules {
    notice: @notice.map(((days, if_late)) => NoticeRule { days, if_late }),
    filing: FilingRule { days: @filing_days, after: @filing_after },
    completion_notice: @completion_notice.map(
      ((within_days, direct_days, other_days)) => CompletionNoticeRule {
        within_days,
        direct_days,
        other_days,
      }
    ),
    weekends_extend: @weekends_extend,
    holidays: [date_of(@holiday)],
  }
}

pub fn Story.history(self) -> List<Event> {
  var events = List<Event>()
  for labor in @work {
    events.push(:work(WorkEntry {
      date: date_of(labor.day),
      party: labor.who.name,
      amount: Usd(labor.dollars),
      includes: 0,
    }))
  }

  for (who, given) in @notices {
    events.push(:notice(NoticeEntry { date: date_of(given), party: who.name }))
  }

  for waiver in @waivers { events.push(:unconditional_waiver(waiver.entry())) }
  for at, each in @checks {
    id = at.zero_pad(6)
    events.push(:payment(each.entry(id)))
    if each.waiver is some(waiver) and each.reaches().has(waiver.who) {
      events.push(:conditional_waiver(WaiverEntry { ..waiver.entry(), payment: id }))
    }
  }

  for (done, delay) in @completions {
    events.push(:completion(Milestone { date: date_of(done) }))
    if delay is some(days) {
      events.push(:completion_notice(Milestone { date: date_of(done + days) }))
    }
  }

  events
}

fn Release.entry(self) -> WaiverEntry {
  WaiverEntry {
    date: date_of(@signed),
    party: @who.name,
    through: date_of(@through),
    except: Usd(@except),
  }
}

fn Check.entry(self, id: Str) -> PaymentEntry {
  PaymentEntry {
    id,
    date: date_of(@day),
    from: @to.chain().get(@skips + 1)?.name else "owner",
    to: @to.name,
    amount: Usd(@dollars),
    cleared: @cleared().map(number => date_of(number)),
    bounced: @bounced().map(number => date_of(number)),
  }
}
