// Small generated jobs. They have few days, parties and dollars, so that their events collide.

import time { Date }
import ./deadlines { CompletionNoticeRule, FilingClock, FilingRule, LateNotice, NoticeRule, Rules }
import ./helpers { day }
import ./job { Job }
import ./money { Usd }
import ./records {
  Event, Hire, Milestone, NoticeEntry, PaymentEntry, Records, WaiverEntry, WorkEntry, owner,
}

// The parties, in the order that they're listed. Each story says who hired them.
pub type Who = ash | birch | cedar | elm | fir

// Day 0 is a Sunday.
pub type Day = Int where 0 <= it <= 9
pub type Delay = Int where 0 <= it <= 4
pub type Dollars = Int where 0 <= it <= 6

// An estimate is for all of a party's work, so it can be larger than one piece.
pub type Estimated = Int where 0 <= it <= 30

pub data Story {
  law: Law,
  // One for each party.
  terms: [Terms; 5],
  work: List<Labor>,
  notices: List<StoryNotice>,
  checks: List<StoryCheck>,
  // These are unconditional. A conditional one comes with its check, or is among the promises.
  waivers: List<Release>,
  // Conditional waivers that name no payment.
  promises: List<Release>,
  completions: List<StoryCompletion>,
}

pub data Law {
  notice: (Delay, LateNotice)?,
  filing_days: Day,
  filing_after: FilingClock,
  // The days to record it in, and those that it leaves for direct parties and for others.
  completion_notice: (Delay, Delay, Delay)?,
  weekends_extend: Bool,
  holiday: Day,
}

// `passes_over` counts the parties that are listed between this one and its hirer. It wraps around
// after the owner, so that every tree of five parties can come up.
pub data Terms { passes_over: Delay, needs_notice: Bool? }

// The bill is for the party's own `dollars`, and for what it `includes` of others' work.
pub data Labor { who: Who, day: Day, dollars: Dollars, includes: Dollars, is_delivery: Bool }

pub data StoryNotice { who: Who, day: Day, estimate: Estimated? }

// `noticed_after` is how much later a notice of it was recorded.
pub data StoryCompletion { day: Day, noticed_after: Delay? }

// `amount` is left out of the job if the waiver is unconditional.
pub data Release {
  who: Who,
  signed: Day,
  through: Day,
  except: Dollars,
  amount: Dollars?,
  final: Bool,
}

pub data StoryCheck {
  to: Who,
  day: Day,
  dollars: Dollars,
  // How many contractors it goes past. If there aren't that many, it's the owner's.
  skips: Delay,
  clears_after: Delay?,
  bounces_after: Delay?,
  // The waivers that name it. Each is left out of the job unless the check reaches its signer.
  waivers: List<Release>,
}

// Returns the party and the contractors above it, from the bottom up.
pub fn Story.chain(self, who: Who) -> List<Who> {
  at = Int(who)
  hirer = Who.all.get(at - 1 - @terms[at].passes_over % (at + 1)) else return [who]
  [who] + @chain(hirer)
}

pub fn Story.is_direct(self, who: Who) -> Bool { @chain(who).size == 1 }
pub fn Story.is_below(self, who: Who, contractor: Who) -> Bool { @chain(who)[1..].has(contractor) }

// Returns those whom a check pays, from its payee up.
pub fn Story.reached_by(self, cheque: StoryCheck) -> List<Who> {
  copy @chain(cheque.to).first_items(cheque.skips + 1)
}

pub fn Story.waivers_naming(self, cheque: StoryCheck) -> List<Release> {
  cheque.waivers.filter(waiver => @reached_by(cheque).has(waiver.who))
}

// What the party's entries in the job come to by a day.
pub fn Story.billed(self, who: Who, today: Int) -> Int {
  @with_honest_bills().work
    .filter(each => each.who == who and each.day <= today)
    .sum(each => each.dollars + each.includes)
}

// The owner's checks so far to a contractor and those below it, apart from any that have bounced.
pub fn Story.sent_by_owner(self, contractor: Who, today: Int) -> List<StoryCheck> {
  @checks
    .filter(
      cheque => @reached_by(cheque) == @chain(cheque.to) and @chain(cheque.to).has(contractor)
    )
    .filter(cheque => cheque.day <= today < (cheque.bounced() else today + 1))
}

pub fn StoryCheck.cleared(self) -> Int? { @day + (try @clears_after) }
pub fn StoryCheck.bounced(self) -> Int? { (@cleared() else @day) + (try @bounces_after) }

pub fn StoryCompletion.noticed(self) -> Int? { @day + (try @noticed_after) }

// Every event is over by this day, and every deadline by `last_day`.
pub const last_event_day = 17
pub const last_day = 25

pub fn date_of(number: Int) -> Date {
  day("03-01").plus_days(number) else panic("a story's days are few")
}

// Whether, by some day, the party's bills include more than those below it have done.
pub fn Story.overstates(self, who: Who) -> Bool {
  @work.any(
    bill => bill.who == who
      and @work
          .filter(each => each.day <= bill.day and each.who == who)
          .sum(each => Int(each.includes))
        > @work
          .filter(each => each.day <= bill.day and @is_below(each.who, who))
          .sum(each => Int(each.dollars))
  )
}

pub fn Story.job(self) -> Job { Job(@records()) }

pub fn Story.records(self) -> Records { @with_honest_bills().records_as_told() }

// The records as the owner knew them at the end of a day.
pub fn Story.records_known_by(self, today: Date) -> Records {
  records = @records()
  var events = records.history.filter(event => event.dates()[0] <= today)
  sent = events.filter_map(event => if event is :payment(entry) { some(entry.id) } else { none })
  for edit event in events {
    if edit event is :payment(entry) {
      if entry.cleared is some(date) and date > today { entry.cleared = none }
      if entry.bounced is some(date) and date > today { entry.bounced = none }
    }

    if edit event is :conditional_waiver(entry) {
      if entry.payment is some(id) and not sent.has(id) { entry.payment = none }
    }
  }

  Records { ..records, history: events }
}

// Cuts down what the bills include until the job can be accepted.
pub fn Story.with_honest_bills(self) -> Story {
  var story = copy self
  for at, labor in @work {
    while story.work[at].includes > 0 and story.overstates(labor.who) {
      story.work[at].includes -= 1
    }
  }

  story
}

pub fn Story.records_as_told(self) -> Records {
  parties = Who.all.map(who => Hire {
    name: who.name,
    hired_by: @chain(who).get(1)?.name else owner,
    needs_notice: @terms[Int(who)].needs_notice,
  })

  Records { rules: @law.rules(), parties, history: @history() }
}

fn Law.rules(self) -> Rules {
  Rules {
    notice: @notice.map(((days, if_late)) => NoticeRule { days, if_late }),
    filing: FilingRule { days: @filing_days, after: @filing_after },
    completion_notice: @completion_notice.map(
      ((within_days, direct_days, other_days)) => CompletionNoticeRule {
        within_days,
        direct_days,
        other_days,
      }
    ),
    weekends_extend: @weekends_extend,
    holidays: [date_of(@holiday)],
  }
}

fn Story.history(self) -> List<Event> {
  var events = List<Event>()
  for labor in @work {
    entry = WorkEntry {
      date: date_of(labor.day),
      party: labor.who.name,
      amount: Usd(labor.dollars + labor.includes),
      includes: Usd(labor.includes),
    }

    events.push(if labor.is_delivery { :delivery(entry) } else { :work(entry) })
  }

  for notice in @notices {
    estimate = notice.estimate.map(dollars => Usd(dollars))
    events.push(:notice(NoticeEntry {
      date: date_of(notice.day),
      party: notice.who.name,
      estimate,
    }))
  }

  for waiver in @waivers {
    events.push(:unconditional_waiver(WaiverEntry { ..waiver.entry(), amount: none }))
  }

  for waiver in @promises { events.push(:conditional_waiver(waiver.entry())) }
  for at, each in @checks {
    id = at.zero_pad(6)
    events.push(:payment(@payment(each, id)))
    for waiver in @waivers_naming(each) {
      events.push(:conditional_waiver(WaiverEntry { ..waiver.entry(), payment: id }))
    }
  }

  for done in @completions {
    events.push(:completion(Milestone { date: date_of(done.day) }))
    if done.noticed() is some(noticed) {
      events.push(:completion_notice(Milestone { date: date_of(noticed) }))
    }
  }

  events
}

fn Release.entry(self) -> WaiverEntry {
  WaiverEntry {
    date: date_of(@signed),
    party: @who.name,
    through: date_of(@through),
    except: Usd(@except),
    amount: @amount.map(dollars => Usd(dollars)),
    final: @final,
  }
}

fn Story.payment(self, cheque: StoryCheck, id: Str) -> PaymentEntry {
  payer = @chain(cheque.to).get(cheque.skips + 1)?.name else owner
  PaymentEntry {
    id,
    date: date_of(cheque.day),
    // The hirer's checks name their payer on odd days, and leave it to the default on even ones.
    from: if cheque.skips == 0 and cheque.day % 2 == 0 { none } else { payer },
    to: cheque.to.name,
    amount: Usd(cheque.dollars),
    cleared: cheque.cleared().map(number => date_of(number)),
    bounced: cheque.bounced().map(number => date_of(number)),
  }
}
