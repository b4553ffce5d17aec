// Carries out plans on generated jobs, by entering each check and waiver in the records as the
// owner would. The claims that result come from the library, which model.tests compares with a slow
// model.

import time { Date }
import ./closeout { FinalPayment, Risk, final_payments, risk_below }
import ./exposure { total_exposure }
import ./job { Job }
import ./money { Amount, Usd }
import ./plans { Check, HirersWaiver, Plan, Step, payment_plans }
import ./records { Event, PaymentEntry, Records, WaiverEntry, owner }
import ./standing { Standing }
import ./stories { Delay, Story, Who, date_of, last_event_day }

fn is_uncleared(entry: PaymentEntry, today: Date) -> Bool {
  entry.dates().filter(date => date <= today).size == 1
}

// The history through `today`. The owner's uncleared payments clear on `cleared`, and everyone
// else's bounce then.
fn settled(story: Story, today: Date, cleared: Date) -> Records {
  var records = story.records_known_by(today)
  for edit event in records.history {
    if edit event is :payment(entry) and is_uncleared(entry, today) {
      is_direct = records.parties.any(hire => hire.name == entry.to and hire.hired_by == owner)
      is_owners = entry.from == owner or (entry.from is none and is_direct)
      if is_owners { entry.cleared = cleared } else { entry.bounced = cleared }
    }
  }

  records
}

// It sorts after the ids of the story's checks.
fn check_id(payee: Str) -> Text { "to {payee}" }

// Enters a check with its payee's waiver.
fn enter_check(edit records: Records, cheque: Check, today: Date, cleared: Date) {
  Check { payee, amount, through, except } = cheque
  records.history.push(:payment(PaymentEntry {
    id: check_id(payee),
    date: today,
    from: owner,
    to: payee,
    amount,
    cleared,
  }))

  records.history.push(:conditional_waiver(WaiverEntry {
    date: today,
    party: payee,
    through,
    except,
    amount,
    payment: check_id(payee),
  }))
}

fn enter_hirers_waiver(edit records: Records, waiver: HirersWaiver, today: Date) {
  records.history.push(:conditional_waiver(WaiverEntry {
    date: today,
    party: waiver.signer,
    through: waiver.through,
    except: waiver.except,
    amount: waiver.amount,
    payment: check_id(waiver.payee),
  }))
}

fn carry_out(edit records: Records, step: Step, today: Date, cleared: Date) {
  match step {
    :joint_check(cheque) => enter_check(edit records, cheque, today, cleared)
    :waiver(waiver) => enter_hirers_waiver(edit records, waiver, today)
  }
}

fn all_checks(plan: Plan) -> List<Check> {
  plan.joint_checks() + [plan.contractors_check].filter_map(cheque => cheque)
}

fn risk_in(records: Records, contractor: Who, today: Date) -> Risk? {
  risk_below(Standing(Job(records), today), Int(contractor))
}

test "a plan's checks and holdback add up to just what's left to pay" (story: Story) {
  job = story.job()
  for today in date_of(0).through(date_of(last_event_day)) {
    spent = payment_plans(job, today)
      .map(plan => all_checks(plan).sum(cheque => cheque.amount) + plan.holdback)
    expect spent == final_payments(job, today).map(payment => payment.balance)
  }
}

test "a plan's joint checks never come to more than those below could file for" (story: Story) {
  job = story.job()
  for today in date_of(0).through(date_of(last_event_day)) {
    plans = payment_plans(job, today)
    records = settled(story, today, today)
    for at, contractor in Who.all.filter(who => story.is_direct(who)) {
      could_file_for = risk_in(records, contractor, today)?.exposure else 0
      expect plans[at].joint_checks().sum(cheque => cheque.amount) <= could_file_for
    }
  }
}

test "once her checks clear and the others bounce, the holdback and shortfall cover those below" (
  story: Story,
  delay: Delay,
) {
  job = story.job()
  for number in 0..=last_event_day {
    today = date_of(number)

    // Before there's any work, the cut-off moves with the day, so a plan speaks only for its own.
    cleared = if story.work.any(each => each.day <= number) {
      date_of(number + delay)
    } else {
      today
    }

    plans = payment_plans(job, today)
    var records = settled(story, today, cleared)
    for plan in plans {
      for step in plan.steps { carry_out(edit records, step, today, cleared) }
      if plan.contractors_check is some(cheque) {
        enter_check(edit records, cheque, today, cleared)
      }
    }

    for at, contractor in Who.all.filter(who => story.is_direct(who)) {
      could_file_for = risk_in(records, contractor, cleared)?.total_cents() else 0
      expect could_file_for <= plans[at].shortfall_cents + plans[at].holdback.units
    }
  }
}

test "nobody who gets a joint check has anyone below it who's left with a claim" (story: Story) {
  job = story.job()
  for today in date_of(0).through(date_of(last_event_day)) {
    steps = payment_plans(job, today).flat_map(plan => plan.steps)
    var records = settled(story, today, today)
    for step in steps { carry_out(edit records, step, today, today) }

    for account in Standing(Job(records), today).accounts {
      hirers = account.above.map(at => job.parties[at].name)
      is_hirer_paid = steps.any(step => step is :joint_check(cheque) and hirers.has(cheque.payee))
      expect not is_hirer_paid or account.claimable() == 0
    }
  }
}

data WrittenCheck { to: Who, cheque: Check }

// Takes README.md's three steps one check at a time, and reads the records afresh after each.
fn slow_plan(story: Story, contractor: Who, payment: FinalPayment, number: Int) -> Plan {
  today = date_of(number)
  var records = settled(story, today, today), left = payment.balance
  var steps = List<Step>(), written = List<WrittenCheck>()
  job = Job(records)
  before = Standing(job, today).accounts

  awaited = story.checks
    .filter(cheque => story.reached_by(cheque) != story.chain(cheque.to))
    .filter(
      cheque => cheque.day <= number < (cheque.cleared() else cheque.bounced() else number + 1)
    )
    .flat_map(cheque => story.reached_by(cheque))
  for who in Who.all.sorted_by(who => -story.chain(who).size) {
    if not story.is_below(who, contractor) { continue }
    claims = Standing(Job(records), today).accounts.map(account => account.claimable())
    claimed = claims[Int(who)]
    branch = Who.all.filter(other => story.chain(other).has(who)).map(other => before[Int(other)])
    below = written.filter(each => story.is_below(each.to, who)).map(each => each.cheque)
    share = min(total_exposure(branch, job.work.size) - below.sum(each => each.amount), claimed)
    received = records.history.sum(event => cleared_amount(event, who))
    unpaid_bills = Usd(story.billed(who, number)) - received
    is_passed_over = awaited.has(who)
      or Who.all.any(other => story.is_below(other, who) and claims[Int(other)] > 0)
    amount = if is_passed_over { 0 } else { min(min(left, share), max(unpaid_bills, 0)) }
    if slow_check(story, who, share, amount, number) is some(cheque) {
      enter_check(edit records, cheque, today, today)
      left -= cheque.amount
      written.push(WrittenCheck { to: who, cheque })
      steps.push(:joint_check(cheque))
    } else if claimed > share {
      last = below.last() else panic("only a check below makes a share less than a claim")
      waiver = HirersWaiver {
        signer: who.name,
        payee: last.payee,
        amount: last.amount,
        through: slow_waiver_date(story, who, number),
        except: share,
      }

      enter_hirers_waiver(edit records, waiver, today)
      steps.push(:waiver(waiver))
    }
  }

  risk = risk_in(records, contractor, today)
  needed = Usd.units(Int(risk?.total_cents() else 0))
  claimed = Standing(Job(records), today).accounts[Int(contractor)].claimable()
  Plan {
    payment,
    steps,
    still_open: risk?.parties else [],
    holdback: min(needed, left),
    shortfall_cents: max(needed - left, 0).units,
    contractors_check: slow_check(story, contractor, claimed, max(left - needed, 0), number),
  }
}

// In settled records, each payment has either cleared or bounced.
fn cleared_amount(event: Event, payee: Who) -> Amount {
  :payment(entry) = event else return 0
  if entry.to == payee.name and entry.bounced is none { entry.amount } else { 0 }
}

fn slow_check(story: Story, who: Who, due: Amount, amount: Amount, today: Int) -> Check? {
  if amount == 0 { return none }
  Check {
    payee: who.name,
    amount,
    through: slow_waiver_date(story, who, today),
    except: due - min(amount, due),
  }
}

fn slow_waiver_date(story: Story, who: Who, today: Int) -> Date {
  has_estimate = not story.is_direct(who)
    and story.notices.any(
      notice => notice.who == who and notice.day <= today and notice.estimate is not none
    )
  var days = story.work
    .filter(each => has_estimate or story.chain(each.who).has(who))
    .map(each => Int(each.day))
  if has_estimate { days += story.completions.map(each => Int(each.day)) }
  date_of(days.filter(day => day <= today).max() else panic("a waiver is for some work"))
}

test "each plan matches one that's made a check at a time, with no later entries" (story: Story) {
  set_time_limit(120s)
  job = story.job()
  contractors = Who.all.filter(who => story.is_direct(who))
  for today in 0..=last_event_day {
    payments = final_payments(job, date_of(today))
    expect payment_plans(job, date_of(today)) == List.filled_by(
      contractors.size,
      at => slow_plan(story, contractors[at], payments[at], today),
    )
  }
}
