// What must never happen to the homeowner, tried on generated jobs.

import ./closeout { final_payments }
import ./helpers { cash, conditional, day, job_with, work }
import ./job { Job }
import ./money { Usd }
import ./plans { payment_plans }
import ./records { Event, PaymentEntry, Records }
import ./report { status_report }
import ./requests { waivers_to_collect }
import ./standing { Standing }
import ./stories {
  Day, Dollars, Estimated, Release, Story, StoryNotice, Who, date_of, last_day, last_event_day,
}
import ./timeline { timeline }

test "exposure hides no claim, and is never more than the work or the claims" (
  story: Story,
  today: Day,
) {
  standing = Standing(story.job(), date_of(today))
  expect standing.accounts.all(account => account.claimable() <= standing.exposure)
  expect standing.exposure <= standing.accounts.sum(account => account.claimable())
  expect standing.exposure <= Usd(story.work.sum(each => each.dollars))
}

test "a contractor's payments and waivers change nothing for anyone who isn't above it" (
  story: Story,
  today: Day,
) {
  accounts = Standing(story.job(), date_of(today)).accounts
  for contractor in Who.all {
    without = Story {
      ..story,
      checks: story.checks.filter(each => each.to != contractor),
      waivers: story.waivers.filter(each => each.who != contractor),
      promises: story.promises.filter(each => each.who != contractor),
    }

    for at, account in Standing(without.job(), date_of(today)).accounts {
      if not story.chain(contractor).has(Who.all[at]) { expect account == accounts[at] }
    }
  }
}

// Long deadlines keep some rights alive past the story's last event.
test "after a final payment that was called safe, nobody below the contractor can ever file" (
  story: Story,
  extra: Day,
) {
  var records = story.records()
  records.rules.filing.days += extra * 3
  job = Job(records)

  for at, contractor in Who.all.filter(who => story.is_direct(who)) {
    var today = date_of(last_event_day)
    if final_payments(job, today)[at].verdict is :wait(risk) {
      today = risk.safe_from else panic("a finished job has deadlines")
    }

    advice = final_payments(job, today)[at]
    if advice.verdict is :job_is_unfinished { return }
    expect advice.verdict is :safe

    // The story's uncleared checks never will clear, so she makes up for them.
    amount = advice.balance + advice.uncleared
    last = PaymentEntry { id: "last", date: today, to: contractor.name, amount, cleared: today }
    paid_job = Job(Records { ..records, history: records.history + [:payment(last)] })

    // The contractor keeps a claim only for work that it never billed for, or where someone below
    // it was paid beyond the work.
    surplus_below = Standing(paid_job, today).accounts
      .filter(account => account.above.has(Int(contractor)))
      .sum(account => Int(account.surplus_cents))
    most_kept = advice.unbilled + Usd.units(surplus_below)
    others = Who.all.filter(who => not story.chain(who).has(contractor))
    for later in today.through(date_of(60)) {
      standing = Standing(paid_job, later)
      claims = standing.accounts.map(account => account.claimable())
      expect Who.all.all(who => not story.is_below(who, contractor) or claims[Int(who)] == 0)
      expect standing.accounts.all(
        account => not account.above.has(Int(contractor)) or account.open_estimate() == 0
      )
      expect claims[Int(contractor)] <= most_kept
      expect standing.exposure <= claims[Int(contractor)] + others.sum(who => claims[Int(who)])
    }
  }
}

test "paying what's left to pay never takes the owner past what was billed" (
  story: Story,
  today: Day,
) {
  payments = final_payments(story.job(), date_of(today))
  for at, contractor in Who.all.filter(who => story.is_direct(who)) {
    sent = Usd(story.sent_by_owner(contractor, today).sum(cheque => Int(cheque.dollars)))
    expect sent + payments[at].balance <= max(sent, Usd(story.billed(contractor, today)))
  }
}

// A delivery, and the waiver for it, which names one of two checks.
data Round { stated: Dollars, names_first_check: Bool }
type Rounds = List<Round> where it.size <= 9

// The checks are too small to pay off a delivery, so only a waiver can end the claim on one.
test "the amounts that one check releases never add up to more than the check" (
  rounds: Rounds,
  first: Estimated,
  second: Estimated,
) {
  signer = each("pipes", "plumber")
  signs_all_at_once = each(false, true)
  var history: List<Event> = [
    cash("03-01", "pipes", Usd(first), from: "owner"),
    cash("03-02", "pipes", Usd(second), from: "owner"),
  ]
  for at, round in rounds {
    date = "03-1{at}"
    id = if round.names_first_check { "pipes 03-01" } else { "pipes 03-02" }
    signed = if signs_all_at_once { "03-20" } else { date }
    history.push(work(date, "pipes", 100))
    history.push(conditional(signed, signer, date, id, amount: Usd(round.stated)))
  }

  accounts = Standing(job_with(history), day("03-20")).accounts
  account = accounts.first_where(each => each.name == signer) else panic("it's a usual party")
  released = rounds.first_items(account.lines.count(line => line.claimable() == 0))

  // A waiver runs through all the earlier rounds too, so it's the last one that released them.
  if released.last() is some(last) {
    expect stated_for(last, released) <= if last.names_first_check { first } else { second }
  }

  // No waiver is refused while its check has enough left.
  for at, round in rounds {
    if stated_for(round, rounds[..at + 1]) <= if round.names_first_check { first } else { second } {
      expect at < released.size
    }
  }
}

// Adds up the amounts of the rounds that name the same check as this one.
fn stated_for(round: Round, rounds: [Round]) -> Int {
  rounds
    .filter(other => other.names_first_check == round.names_first_check)
    .sum(other => Int(other.stated))
}

test "everyone who could file is on the list of waivers" (story: Story, today: Day) {
  job = story.job()
  requests = waivers_to_collect(job, date_of(today))
  accounts = Standing(job, date_of(today)).accounts

  listed = requests.filter(request => request.kind is :conditional | :already_signed)
  claimants = accounts.filter(account => account.claimable() > 0)
  expect listed.map(request => (request.party, request.amount))
    == claimants.map(account => (account.name, account.claimable()))

  expect requests.filter(request => request.kind is :estimate).map(request => request.party)
    == accounts.filter(account => account.open_estimate() > 0).map(account => account.name)
}

test "the timeline misses no change, and gives a cause for each" (story: Story) {
  job = story.job()
  days = timeline(job, date_of(last_day))
  var claims = Map.of(job.parties, party => (party.name, Usd(0))), exposure = Usd(0)
  for today in date_of(0).through(date_of(last_day)) {
    if days.first_where(day => day.date == today) is some(day) {
      exposure = day.exposure
      for change in day.changes {
        expect change.before == claims.get(change.party)
        expect not change.causes.is_empty()
        claims[change.party] = change.after
      }
    }

    standing = Standing(job, today)
    expect standing.accounts.map(account => account.claimable()) == claims.values()
    expect standing.exposure == exposure
  }
}

test "a claim never rises for a reason that could only lower it, or the other way around" (
  story: Story,
) {
  for change in timeline(story.job(), date_of(last_day)).flat_map(day => day.changes) {
    if change.after > change.before {
      expect change.causes.any(cause => cause is :work | :unpaid | :moved | :unwaived | :revived)
    } else if change.after < change.before {
      expect change.causes.any(
        cause => cause is :paid | :moved | :waived | :missed_notice | :expired
      )
    }
  }
}

test "estimates change neither the exposure nor the timeline" (story: Story, today: Day) {
  job = story.job()
  notices = story.notices.map(notice => StoryNotice { ..notice, estimate: none })
  without = Story { ..story, notices }.job()
  expect Standing(job, date_of(today)).exposure == Standing(without, date_of(today)).exposure
  expect timeline(job, date_of(last_day)) == timeline(without, date_of(last_day))
}

// The story, where the party signs a final waiver, and neither works nor gives notice after that.
fn finished_by(story: Story, who: Who, signed: Day, except: Dollars) -> Story {
  waiver = Release { who, signed, through: signed, except, amount: none, final: true }
  Story {
    ..story,
    work: story.work.filter(each => each.day <= signed or not story.chain(each.who).has(who)),
    notices: story.notices.filter(notice => notice.day <= signed or notice.who != who),
    waivers: story.waivers + [waiver],
  }
}

test "whatever else happens on the job, a finished party keeps no more than it excepted" (
  story: Story,
  who: Who,
  signed: Day,
  except: Dollars,
) {
  job = finished_by(story, who, signed, except).job()
  for today in date_of(signed).through(date_of(last_day)) {
    account = Standing(job, today).accounts[Int(who)]
    expect account.claimable() <= Usd(except) and account.open_estimate() <= Usd(except)
  }
}

test "a finished party that excepts nothing is never waited for, held back for or asked again" (
  story: Story,
  who: Who,
  signed: Day,
) {
  job = finished_by(story, who, signed, except: 0).job()
  for today in date_of(signed).through(date_of(last_event_day)) {
    expect waivers_to_collect(job, today).all(request => request.party != who.name)
    for plan in payment_plans(job, today) {
      expect not plan.still_open.has(who.name)
      expect plan.steps.all(step => match step {
        :joint_check(cheque) => cheque.payee != who.name
        :waiver(waiver) => waiver.signer != who.name
      })

      if plan.payment.verdict is :wait(risk) { expect not risk.parties.has(who.name) }
    }
  }
}

test "that a party's waivers are final changes no claim, and nobody else's estimate" (
  story: Story,
  signer: Who,
  today: Day,
) {
  var ordinary = story.records()
  for edit event in ordinary.history {
    if edit event is :conditional_waiver(entry) | :unconditional_waiver(entry) {
      if entry.party == signer.name { entry.final = false }
    }
  }

  accounts = Standing(story.job(), date_of(today)).accounts
  for at, account in Standing(Job(ordinary), date_of(today)).accounts {
    expect accounts[at].lines == account.lines
    expect accounts[at].open_estimate() <= account.open_estimate()
    if at != Int(signer) { expect accounts[at] == account }
  }

  expect timeline(story.job(), date_of(last_day)) == timeline(Job(ordinary), date_of(last_day))
}

test "the order of the history doesn't matter" (story: Story, today: Day) {
  records = story.records()
  backward = Job(Records { ..records, history: records.history.reversed() })
  expect Standing(backward, date_of(today)) == Standing(story.job(), date_of(today))
}

// The last day that's written in each entry, apart from what a waiver runs through.
fn last_days(story: Story) -> List<Int> {
  var days = story.work.map(each => Int(each.day)) + story.notices.map(each => Int(each.day))
  days += (story.waivers + story.promises).map(each => Int(each.signed))
  for cheque in story.checks {
    days.push(cheque.bounced() else cheque.cleared() else cheque.day)
    for waiver in story.waivers_naming(cheque) { days.push(waiver.signed) }
  }

  for done in story.completions {
    days.push(done.day)
    if done.noticed() is some(noticed) { days.push(noticed) }
  }

  days
}

test "later entries change nothing in a day's report but the line that counts them" (story: Story) {
  job = story.job()
  for number in 0..=last_event_day {
    today = date_of(number)
    known = Job(story.records_known_by(today))
    var lines = status_report(known, today).lines().map(line => Text(line))

    later = last_days(story).filter(day => day > number)
    if later.max() is some(last) {
      entries = if later.size == 1 { "1 entry" } else { "{later.size.with_commas()} entries" }
      lines.insert(1, "Not counted yet: later dates in {entries}, up to {date_of(last)}.")
    }

    expect status_report(job, today) == lines.join("\n") + "\n"
  }
}
