// When the final payment to each of the owner's contractors can safely go out.

import time { Date }
import ./accounts { Account }
import ./exposure { total_exposure }
import ./job { Job, is_within }
import ./money { Amount, Cents, Usd, in_cents, left_after }
import ./payments { Payment, cents_of }
import ./standing { Standing }

pub data FinalPayment {
  contractor: Text,
  // What it has billed, less all that the owner has sent to it or to anyone below it. A waiver or a
  // deadline ends the right to a lien, but not the debt.
  balance: Amount,
  // How much higher that would be without the payments that haven't cleared yet.
  uncleared: Amount,
  // The work below it that its bills leave out.
  unbilled: Amount,
  verdict: Verdict,
}

// The contractor's own claim is never a reason to wait, since waiting to pay it wouldn't help.
pub type Verdict = safe | job_is_unfinished | wait(Risk)

pub data Risk {
  // Those below the contractor who could still file, for a claim or by an estimate.
  parties: List<Text>,
  // Their claims, with each piece of work counted once.
  exposure: Amount,
  // Their open estimates, which come on top of that.
  estimated_cents: Cents = 0,
  // The first day on which all of them will be too late, if the calendar has one.
  safe_from: Date?,
}

// All that they could file for.
pub fn Risk.total_cents(self) -> Cents { in_cents(@exposure) + @estimated_cents }

// Returns one for each party that the owner hired.
pub fn final_payments(job: Job, today: Date) -> List<FinalPayment> {
  spec on_the_day = Standing(job, today)
  claim result.map(payment => payment.contractor)
    == job.parties.filter(party => party.above.is_empty()).map(party => party.name)
  claim every payment in result {
    every at, party in job.parties {
      if party.name == payment.contractor { payment.verdict.is_right(on_the_day, at) }
    }
  }

  claim every payment in result {
    every at, party in job.parties {
      if party.name == payment.contractor { payment.has_balance(job, at, today) }
    }
  }

  // It's never called safe while an estimate below that contractor is open.
  claim every payment in result {
    every at, party in job.parties {
      if party.name == payment.contractor and payment.verdict is :safe {
        every account in on_the_day.accounts {
          if account.above.has(at) { account.open_estimate() == 0 }
        }
      }
    }
  }

  // Paying the balance never takes all that the owner has sent past what was billed.
  claim every payment in result {
    every at, party in job.parties {
      if party.name == payment.contractor and payment.balance > 0 {
        sent(job, at, today) + payment.balance <= job.billed(at, today)
      }
    }
  }

  standing = Standing(job, today)
  var payments = List<FinalPayment>()
  for at, party in job.parties {
    if party.is_direct() { payments.push(final_payment(job, standing, at)) }
  }

  payments
}

fn final_payment(job: Job, standing: Standing, contractor: Size) -> FinalPayment {
  claim result.contractor == standing.accounts[contractor].name
  claim result.has_balance(job, contractor, standing.date)
  claim result.verdict.is_right(standing, contractor)

  account = standing.accounts[contractor]
  today = standing.date
  billed = job.billed(contractor, today)

  // The owner mustn't pay again what she has already sent.
  balance = left_to_pay(billed, job, contractor, each => each.status(today) is :cleared | :pending)
  still_owed = left_to_pay(billed, job, contractor, each => each.status(today) is :cleared)
  FinalPayment {
    contractor: account.name,
    balance,
    uncleared: still_owed - balance,
    unbilled: account.worked() - billed,
    verdict: verdict(standing, contractor),
  }
}

// What's left of `billed` after some of the owner's payments to a contractor and those below it.
fn left_to_pay(
  billed: Amount,
  job: Job,
  contractor: Size,
  is_counted: fn(Payment) -> Bool,
) -> Amount {
  claim result == max(billed - owners_total(job, contractor, is_counted), 0)

  var cents: Cents = 0
  for at, payee in job.parties {
    if at != contractor and not payee.above.has(contractor) { continue }
    cents += cents_of(payee.payments, payment => payment.is_from_owner() and is_counted(payment))
  }

  left_after(billed, cents)
}

fn verdict(standing: Standing, contractor: Size) -> Verdict {
  claim result.is_right(standing, contractor)

  if standing.completion is none { return :job_is_unfinished }
  if risk_below(standing, contractor) is some(risk) { :wait(risk) } else { :safe }
}

// Returns none if nobody below the contractor could still file.
pub fn risk_below(standing: Standing, contractor: Size) -> Risk? {
  claimants = standing.accounts.filter(
    account => account.above.has(contractor)
      and (account.claimable() > 0 or account.open_estimate() > 0)
  )
  if claimants.is_empty() { return none }

  Risk {
    parties: claimants.map(account => account.name),
    exposure: total_exposure(claimants, standing.work_count),
    estimated_cents: standing.estimated_cents_below[contractor],
    safe_from: day_after_deadlines(claimants),
  }
}

// This goes by the filing deadlines alone, since a party that hasn't given notice may yet do so.
fn day_after_deadlines(accounts: [Account]) -> Date? {
  claim if result is some(day) {
    every account in accounts { is_out_of_time(account, day) }
  }

  var deadlines = List<Date>()
  for at, account in accounts {
    invariant every day: Date {
      if deadlines.all(deadline => deadline < day) {
        every earlier in accounts[..at] { is_out_of_time(earlier, day) }
      }
    }

    if account.claimable() > 0 { deadlines.push(try account.filing_deadline) }
    if account.open_estimate() > 0 { deadlines.push(try account.estimate?.deadline) }
  }

  (try deadlines.max()).plus_days(1)
}

spec fn FinalPayment.has_balance(self, job: Job, contractor: Size, today: Date) -> Bool {
  billed = job.billed(contractor, today)
  cleared = owners_total(job, contractor, payment => payment.has_cleared(today))
  @balance == max(billed - sent(job, contractor, today), 0)
    and @balance + @uncleared == max(billed - cleared, 0)
}

spec fn sent(job: Job, contractor: Size, today: Date) -> Usd {
  owners_total(
    job,
    contractor,
    payment => payment.has_cleared(today)
      or (payment.date <= today and payment.may_yet_clear(today)),
  )
}

// Adds up some of the owner's payments to a contractor, and to anyone below it.
spec fn owners_total(job: Job, contractor: Size, is_counted: fn(Payment) -> Bool) -> Usd {
  range_list(0, job.parties.size).sum(at => if is_within(job.parties, at, contractor) {
    job.parties[at].payments.sum(payment => if payment.was_sent_by_owner() and is_counted(payment) {
      payment.amount
    } else {
      0
    })
  } else {
    0
  })
}

spec fn Verdict.is_right(self, standing: Standing, contractor: Size) -> Bool {
  match self {
    :job_is_unfinished => standing.completion is none
    // It's safe just when the job is finished and nobody below the contractor could still file.
    :safe => standing.completion is not none
      and every account in standing.accounts { not threatens(account, contractor) }
    // Everyone who could is named, and the day that's promised comes after all of their deadlines.
    :wait(risk) => standing.completion is not none
      and standing.estimated_cents_below.get(contractor) == risk.estimated_cents
      and (any account in standing.accounts { threatens(account, contractor) })
      and every account in standing.accounts {
        if threatens(account, contractor) {
          risk.parties.has(account.name)
            and if risk.safe_from is some(day) { is_out_of_time(account, day) }
        }
      }
  }
}

spec fn threatens(account: Account, contractor: Size) -> Bool {
  account.above.has(contractor)
    and ((any line in account.lines { line.claimable() > 0 })
      or (account.estimate is some(estimate) and estimate.open > 0))
}

// It's too late on that day for the party's claim, if it has one, and for any estimate that's open.
spec fn is_out_of_time(account: Account, day: Date) -> Bool {
  (account.is_too_late_on(day) or every line in account.lines { line.claimable() == 0 })
    and if account.estimate is some(estimate) and estimate.open > 0 { estimate.is_too_late_on(day) }
}
