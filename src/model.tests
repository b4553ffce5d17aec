// Compares the library with a slow model that follows every single dollar of work, and counts
// deadlines on its fingers. The model calls none of the library's code.

import ./closeout { FinalPayment, Risk, Verdict, final_payments, risk_below }
import ./estimates { Estimate }
import ./job { Job }
import ./money { Usd }
import ./problems { Problem }
import ./report { status_report }
import ./requests { Request, waivers_to_collect }
import ./standing { Standing }
import ./stories {
  StoryCheck, Day, Labor, Law, Release, Story, Who, date_of, last_day, last_event_day,
}
import ./timeline { Cause, timeline }

// `labor` is its position among the story's work, oldest first. `earned_by` has whoever did it, and
// the contractors above them.
data Dollar { labor: Int, earned_by: List<Who>, day: Int, paid_to: List<Who> = [] }

fn has_cleared(cheque: StoryCheck, today: Int) -> Bool {
  (cheque.cleared() else last_day + 1) <= today < (cheque.bounced() else last_day + 1)
}

fn is_too_small(cheque: StoryCheck, waiver: Release) -> Bool {
  stated = waiver.amount else return false
  earlier = cheque.waivers.filter(
    other => other.who == waiver.who
      and other.through < waiver.through
      and other.signed <= waiver.signed
  )
  cheque.dollars < stated + earlier.sum(other => Int(other.amount else 0))
}

fn dollars_of_work(story: Story, today: Int) -> List<Dollar> {
  var dollars = List<Dollar>()
  work = story.work.sorted_by(
    each => (each.day, -story.chain(each.who).size, Int(each.who), each.dollars)
  )
  for labor, each in work {
    if each.day <= today {
      dollars.grow_by(each.dollars, Dollar {
        labor,
        earned_by: story.chain(each.who),
        day: each.day,
      })
    }
  }

  for cheque in story.checks.sorted_by(each => (-story.chain(each.to).size, each.day)) {
    if not has_cleared(cheque, today) { continue }
    for _ in 0..cheque.dollars {
      at = dollars.find_where(dollar => is_owed_to(dollar, cheque.to)) else break
      dollars[at].paid_to += story.reached_by(cheque)
    }
  }

  dollars
}

fn is_owed_to(dollar: Dollar, who: Who) -> Bool {
  dollar.earned_by.has(who) and not dollar.paid_to.has(who)
}

fn waivers_in_effect(story: Story, who: Who, today: Int) -> List<Release> {
  conditional = story.checks
    .filter(cheque => has_cleared(cheque, today) and story.reached_by(cheque).has(who))
    .flat_map(cheque => cheque.waivers.filter(waiver => not is_too_small(cheque, waiver)))
  (story.waivers + conditional).filter(waiver => waiver.who == who and waiver.signed <= today)
}

fn due(law: Law, start: Int, days: Int) -> Int {
  var day = start + days
  while day == law.holiday or (law.weekends_extend and day % 7 is 0 | 6) { day += 1 }
  day
}

fn days_worked(story: Story, who: Who, today: Int) -> List<Int> {
  story.work
    .filter(each => story.chain(each.who).has(who) and each.day <= today)
    .map(each => Int(each.day))
}

fn notice_deadline(story: Story, who: Who, worked: Int, today: Int) -> Int? {
  (days, if_late) = try story.law.notice
  if not (story.terms[Int(who)].needs_notice else (not story.is_direct(who))) { return none }

  start = if if_late is :forfeits { try days_worked(story, who, today).min() } else { worked }
  due(story.law, start, days)
}

fn has_given_notice(story: Story, who: Who, by_day: Int) -> Bool {
  story.notices.any(notice => notice.who == who and notice.day <= by_day)
}

fn missed_notice(story: Story, who: Who, worked: Int, today: Int) -> Bool {
  last = notice_deadline(story, who, worked, today) else return false
  today > last and not has_given_notice(story, who, last)
}

fn finished_on(story: Story, today: Int) -> Int? {
  done = try story.completions.map(each => Int(each.day)).filter(day => day <= today).max()
  if story.work.any(each => done < each.day <= today) { none } else { done }
}

fn filing_deadline(story: Story, who: Who, today: Int) -> Int? {
  deadline_for_work(story, who, try days_worked(story, who, today).max(), today)
}

// The earliest of all the deadlines that apply.
fn deadline_for_work(story: Story, who: Who, last_work: Int, today: Int) -> Int? {
  law = story.law
  var deadlines = List<Int>()
  if law.filing_after is :last_work { deadlines.push(due(law, last_work, law.filing_days)) }

  done = finished_on(story, today) else return deadlines.min()
  if law.filing_after is :completion { deadlines.push(due(law, done, law.filing_days)) }

  (within_days, direct_days, other_days) = law.completion_notice else return deadlines.min()
  for noticed in story.completions.filter_map(each => each.noticed()) {
    if done <= noticed <= min(today, due(law, done, within_days)) {
      deadlines.push(due(law, noticed, if story.is_direct(who) { direct_days } else { other_days }))
    }
  }

  deadlines.min()
}

fn has_expired(story: Story, who: Who, today: Int) -> Bool {
  today > (filing_deadline(story, who, today) else today)
}

// Where each dollar that a party has earned stands at the end of a day.
data Piles {
  paid: List<Dollar> = [],
  waived: List<Dollar> = [],
  missed_notice: List<Dollar> = [],
  expired: List<Dollar> = [],
  claimed: List<Dollar> = [],
}

fn sort_dollars(story: Story, dollars: [Dollar], who: Who, today: Int) -> Piles {
  owed = dollars.filter(dollar => is_owed_to(dollar, who))
  released = waivers_in_effect(story, who, today)
    .map(waiver => owed.count(dollar => waiver.reaches(dollar.day)) - waiver.except)

  var piles = Piles { paid: dollars.filter(dollar => dollar.paid_to.has(who)) }
  is_late = has_expired(story, who, today)
  for at, dollar in owed {
    if released.any(count => at < count) {
      piles.waived.push(dollar)
    } else if missed_notice(story, who, dollar.day, today) {
      piles.missed_notice.push(dollar)
    } else if is_late {
      piles.expired.push(dollar)
    } else {
      piles.claimed.push(dollar)
    }
  }

  piles
}

fn Release.reaches(self, worked: Int) -> Bool { worked <= min(@through, @signed) }

// One for each party.
fn all_piles(story: Story, today: Int) -> List<Piles> {
  dollars = dollars_of_work(story, today)
  Who.all.map(who => sort_dollars(story, dollars, who, today))
}

fn exposure(story: Story, parties: [Piles]) -> Usd {
  var total = 0
  for labor in 0..story.work.size {
    claims = parties.map(piles => piles.claimed.count(dollar => dollar.labor == labor))
    total += claims.max() else 0
  }

  Usd(total)
}

test "every claim, where the rest went, and the exposure match the model on every day" (
  story: Story,
) {
  job = story.job()
  for today in 0..=last_day {
    standing = Standing(job, date_of(today))
    parties = all_piles(story, today)
    expect standing.exposure == exposure(story, parties)
    for at, piles in parties {
      account = standing.accounts[at]
      expect account.claimable() == Usd(piles.claimed.size)
      expect account.paid() == Usd(piles.paid.size)
      expect account.waived() == Usd(piles.waived.size)
      expect account.lapsed(:missed_notice) == Usd(piles.missed_notice.size)
      expect account.lapsed(:expired) == Usd(piles.expired.size)
    }
  }
}

test "the deadlines that are shown match the model on every day" (story: Story) {
  job = story.job()
  for today in 0..=last_day {
    accounts = Standing(job, date_of(today)).accounts
    for at, piles in all_piles(story, today) {
      who = Who.all[at]
      expect accounts[at].filing_deadline
        == filing_deadline(story, who, today).map(day => date_of(day))

      notice_due = piles.claimed
        .filter(_ => not has_given_notice(story, who, today))
        .filter_map(dollar => notice_deadline(story, who, dollar.day, today))
        .min()
      expect accounts[at].notice_due == notice_due.map(day => date_of(day))
    }
  }
}

fn request_for_paid_work(story: Story, piles: Piles, who: Who, today: Int) -> Request? {
  if has_expired(story, who, today) { return none }

  // A waiver that excepts retention is no longer enough once all that it reaches has been paid.
  unpaid = piles.waived + piles.missed_notice + piles.expired + piles.claimed
  proofs = waivers_in_effect(story, who, today)
    .filter(waiver => waiver.except == 0 or unpaid.any(dollar => waiver.reaches(dollar.day)))
  days = piles.paid
    .map(dollar => dollar.day)
    .filter(day => unpaid.all(dollar => day < dollar.day))
    .filter(day => not missed_notice(story, who, day, today))
    .filter(day => not proofs.any(waiver => waiver.reaches(day)))
  Request {
    party: who.name,
    kind: :unconditional,
    through: date_of(try days.max()),
    amount: Usd(days.size),
  }
}

fn request_for_claim(story: Story, piles: Piles, who: Who, today: Int) -> Request? {
  if piles.claimed.is_empty() { return none }

  not_yet_cleared = story.checks
    .filter(cheque => [cheque.cleared(), cheque.bounced()].all(day => today < (day else today + 1)))
    .filter(cheque => story.reached_by(cheque).has(who))
    .flat_map(
      cheque => cheque.waivers.filter(
        waiver => today < cheque.day or not is_too_small(cheque, waiver)
      )
    )
  days = days_worked(story, who, today)
  is_signed = (story.promises + not_yet_cleared).any(
    waiver => waiver.who == who
      and waiver.signed <= today
      and waiver.except == 0
      and days.all(day => waiver.reaches(day))
  )
  Request {
    party: who.name,
    kind: if is_signed { :already_signed } else { :conditional },
    through: date_of(try days.max()),
    amount: Usd(piles.claimed.size),
  }
}

fn request_for_estimate(story: Story, who: Who, today: Int) -> Request? {
  open = open_estimate(story, who, today)
  if open == 0 { return none }
  Request {
    party: who.name,
    kind: :estimate,
    through: date_of(cut_off(story, today)),
    amount: Usd(open),
  }
}

test "the waivers to collect match the model on every day" (story: Story) {
  job = story.job()
  for today in 0..=last_day {
    parties = all_piles(story, today)
    requests = Who.all.flat_map(
      who => [
        request_for_paid_work(story, parties[Int(who)], who, today),
        request_for_claim(story, parties[Int(who)], who, today),
        request_for_estimate(story, who, today),
      ].filter_map(request => request)
    )
    expect waivers_to_collect(job, date_of(today)) == requests
  }
}

// What's left of a party's own cleared checks, once they've paid for all that no other check did.
fn paid_beyond_work(story: Story, who: Who, today: Int) -> Int {
  own = story.checks.filter(cheque => cheque.to == who and has_cleared(cheque, today))
  without = Story { ..story, checks: story.checks.filter(cheque => cheque.to != who) }
  owed = dollars_of_work(without, today).count(dollar => is_owed_to(dollar, who))
  max(own.sum(cheque => Int(cheque.dollars)) - owed, 0)
}

test "the report shows every cleared dollar that paid for no work" (story: Story) {
  job = story.job()
  for today in 0..=last_event_day {
    rows = Who.all.filter_map(who => {
      dollars = paid_beyond_work(story, who, today)
      if dollars > 0 { some("{who.name} ${dollars}.00") } else { none }
    })

    section = status_report(job, date_of(today))
      .split_text("\n\n")
      .first_where(each => each.starts_with("Paid beyond the work\n"))
      .map(each => each.words().list().join(" "))
    expect section
      == if rows.is_empty() { none } else { some("Paid beyond the work {rows.join(" ")}") }
  }
}

fn stated_estimate(story: Story, who: Who, today: Int) -> Int? {
  if story.is_direct(who) { return none }
  for day in reverse 0..=today {
    on_the_day = story.notices.filter(notice => notice.who == who and notice.day == day)
    if on_the_day.filter_map(notice => notice.estimate).max() is some(largest) { return largest }
  }

  none
}

fn cut_off(story: Story, today: Int) -> Int {
  days = story.work.map(each => Int(each.day)) + story.completions.map(each => Int(each.day))
  days.filter(day => day <= today).max() else today
}

fn estimate_deadline(story: Story, who: Who, today: Int) -> Int? {
  deadline_for_work(story, who, try finished_on(story, today), today)
}

fn open_estimate(story: Story, who: Who, today: Int) -> Int {
  stated = stated_estimate(story, who, today) else return 0
  if today > (estimate_deadline(story, who, today) else today) { return 0 }

  worked = dollars_of_work(story, today).count(dollar => dollar.earned_by.has(who))
  var open = max(stated - worked - paid_beyond_work(story, who, today), 0)
  for waiver in waivers_in_effect(story, who, today) {
    has_new_order = story.notices.any(
      notice => notice.who == who
        and notice.estimate is not none
        and waiver.signed < notice.day <= today
    )
    is_finished = waiver.final and not has_new_order
    if is_finished or waiver.reaches(cut_off(story, today)) { open = min(open, waiver.except) }
  }

  open
}

test "the estimates match the model on every day" (story: Story) {
  job = story.job()
  for today in 0..=last_day {
    estimates = Who.all.map(who => stated_estimate(story, who, today).map(stated => Estimate {
      amount: Usd(stated),
      open: Usd(open_estimate(story, who, today)),
      cut_off: date_of(cut_off(story, today)),
      deadline: estimate_deadline(story, who, today).map(day => date_of(day)),
    }))

    expect Standing(job, date_of(today)).accounts.map(account => account.estimate) == estimates
  }
}

fn final_payment(story: Story, contractor: Who, today: Int) -> FinalPayment {
  billed = story.billed(contractor, today)
  worked = dollars_of_work(story, today).count(dollar => dollar.earned_by.has(contractor))
  sent = story.sent_by_owner(contractor, today)
  balance = max(billed - sent.sum(cheque => Int(cheque.dollars)), 0)
  owed = max(
    billed - sent.filter(cheque => has_cleared(cheque, today)).sum(cheque => Int(cheque.dollars)),
    0,
  )
  FinalPayment {
    contractor: contractor.name,
    balance: Usd(balance),
    uncleared: Usd(owed - balance),
    unbilled: Usd(max(worked - billed, 0)),
    verdict: verdict(story, contractor, today),
  }
}

fn verdict(story: Story, contractor: Who, today: Int) -> Verdict {
  if finished_on(story, today) is none { return :job_is_unfinished }
  if risk(story, contractor, today) is some(found) { :wait(found) } else { :safe }
}

fn risk(story: Story, contractor: Who, today: Int) -> Risk? {
  parties = all_piles(story, today)
  below = Who.all.filter(who => story.is_below(who, contractor))
  claimants = below.filter(who => not parties[Int(who)].claimed.is_empty())
  estimators = below.filter(who => open_estimate(story, who, today) > 0)
  if claimants.is_empty() and estimators.is_empty() { return none }

  deadlines = claimants.map(who => filing_deadline(story, who, today))
    + estimators.map(who => estimate_deadline(story, who, today))
  last_deadline = if deadlines.has(none) { none } else { deadlines.filter_map(day => day).max() }
  Risk {
    parties: below.filter(who => claimants.has(who) or estimators.has(who)).map(who => who.name),
    exposure: exposure(story, claimants.map(who => parties[Int(who)])),
    estimated_cents: 100 * sum_for_those_hired(story, contractor, today),
    safe_from: last_deadline.map(day => date_of(day + 1)),
  }
}

fn sum_for_those_hired(story: Story, hirer: Who, today: Int) -> Int {
  Who.all
    .filter(who => story.chain(who).get(1) == hirer)
    .sum(who => max(open_estimate(story, who, today), sum_for_those_hired(story, who, today)))
}

test "each final payment's balance and verdict match the model on every day" (story: Story) {
  job = story.job()
  contractors = Who.all.filter(who => story.is_direct(who))
  for today in 0..=last_day {
    expect final_payments(job, date_of(today))
      == contractors.map(who => final_payment(story, who, today))
  }
}

// A plan uses this on an unfinished job too, where no verdict shows it.
test "the risk below each contractor matches the model on every day" (story: Story) {
  job = story.job()
  for today in 0..=last_event_day {
    standing = Standing(job, date_of(today))
    for who in Who.all.filter(who => story.is_direct(who)) {
      expect risk_below(standing, Int(who)) == risk(story, who, today)
    }
  }
}

// Counts the dollars of a pile that are for the same piece of work as this one.
fn Dollar.share(self, pile: [Dollar]) -> Int { pile.count(dollar => dollar.labor == @labor) }

// Returns what changed the party's right to any piece of work overnight, or none if nothing did.
fn causes(story: Story, who: Who, today: Int) -> List<Cause>? {
  dollars = dollars_of_work(story, today)
  was = sort_dollars(story, dollars_of_work(story, today - 1), who, today - 1)
  now = sort_dollars(story, dollars, who, today)
  if was.claimed.map(dollar => dollar.labor) == now.claimed.map(dollar => dollar.labor) {
    return none
  }

  // Payments and waivers are causes only where there's still time to file.
  is_late = has_expired(story, who, today)
  still_waived = sort_dollars(story, dollars, who, today - 1).waived
  live = dollars
    .filter(
      dollar => dollar.share(was.claimed) != dollar.share(now.claimed)
        or dollar.share(still_waived) != dollar.share(now.waived)
    )
    .filter(dollar => not is_late and not missed_notice(story, who, dollar.day, today))

  gained = live.any(dollar => dollar.share(now.paid) > dollar.share(was.paid))
  lost = live.any(dollar => dollar.share(now.paid) < dollar.share(was.paid))
  Cause.all.filter(cause => match cause {
    :work => live.any(dollar => dollar.day == today)
    :paid => gained and now.paid.size != was.paid.size
    :unpaid => lost and now.paid.size != was.paid.size
    :moved => (gained or lost) and now.paid.size == was.paid.size
    :waived => live.any(dollar => dollar.share(now.waived) > dollar.share(still_waived))
    :unwaived => live.any(
      dollar => dollar.share(now.waived) < min(dollar.share(was.waived), dollar.share(still_waived))
    )
    :missed_notice => was.claimed.any(dollar => missed_notice(story, who, dollar.day, today))
    :expired =>
      is_late and was.claimed.any(dollar => not missed_notice(story, who, dollar.day, today))
    :revived => has_expired(story, who, today - 1) and live.any(dollar => dollar.day < today)
  })
}

test "the timeline has each day that a right changed, with all of its causes and no others" (
  story: Story,
) {
  days = timeline(story.job(), date_of(last_day))
  for today in 0..=last_day {
    changes = days.filter(day => day.date == date_of(today)).flat_map(day => day.changes)
    expect changes.map(change => (change.party, change.causes))
      == Who.all.filter_map(who => causes(story, who, today).map(found => (Text(who.name), found)))
  }
}

test "a job is refused just when a party's bills include more than was done below it" (
  story: Story,
) {
  if Who.all.any(who => story.overstates(who)) {
    expect Job(story.records_as_told()) fails Problem { reason: :includes_unrecorded_work(_), .. }
  } else {
    expect Job(story.records_as_told()) succeeds
  }
}

// Most stories overstate several bills at once, so this one goes right up to one party's limit.
test "a party can include the last dollar that was done below it, and no more" (
  story: Story,
  who: Who,
  day: Day,
) {
  var told = story.with_honest_bills()
  while not told.overstates(who) {
    told.work.push(Labor { who, day, dollars: 0, includes: 6, is_delivery: false })
  }

  while told.overstates(who) { told.work[told.work.size - 1].includes -= 1 }
  expect Job(told.records_as_told()) succeeds

  told.work.push(Labor { who, day, dollars: 0, includes: 1, is_delivery: false })
  expect Job(told.records_as_told()) fails Problem { reason: :includes_unrecorded_work(1), .. }
}
