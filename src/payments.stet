// Payments, and which work they pay for.

part proofs/payments

import time { Date }
import ./job { Job, Party, Work, is_in_order }
import ./money { Amount, Cents, Usd, in_cents }

// The owner is at the top of every chain of hiring.
pub const owner_level: Size = 0

pub data Payment {
  id: Text,
  date: Date,
  amount: Amount,
  // The payer's level in the chain of hiring.
  payer_level: Size,
  cleared: Date?,
  bounced: Date?,
}

pub type Status = unsent | pending | cleared | bounced

pub fn Payment.status(self, today: Date) -> Status {
  claim (result == :cleared) == @has_cleared(today)

  if @bounced is some(date) and date <= today { return :bounced }
  if @cleared is some(date) and date <= today { return :cleared }
  if @date <= today { :pending } else { :unsent }
}

pub fn Payment.is_from_owner(self) -> Bool { @payer_level == owner_level }

// A plan supposes that these clear.
pub fn Payment.is_owners_and_pending(self, today: Date) -> Bool {
  @is_from_owner() and @status(today) is :pending
}

// Adds up the payments that count.
pub fn cents_of(payments: [Payment], is_counted: fn(Payment) -> Bool) -> Cents {
  payments.sum(payment => if is_counted(payment) { in_cents(payment.amount) } else { 0 })
}

// This is apart from `is_from_owner`, so that the claims check that.
pub spec fn Payment.was_sent_by_owner(self) -> Bool { @payer_level == 0 }

// A payment that bounces after it has cleared stops counting from that day.
pub spec fn Payment.has_cleared(self, today: Date) -> Bool {
  (@cleared is some(cleared) and today >= cleared)
    and not (@bounced is some(bounced) and today >= bounced)
}

pub spec fn Payment.may_yet_clear(self, today: Date) -> Bool {
  not (@cleared is some(cleared) and today >= cleared)
    and not (@bounced is some(bounced) and today >= bounced)
}

// Whether `paid` and `surplus_cents` are fair totals for the party at `at`, given the cleared
// payments. Together they have all of its own. Beyond those they have only what went past it to
// those below it, so what a contractor is paid can never come off a supplier's claim. Nothing is a
// surplus until all of its work is paid.
pub spec fn is_accounted_for(
  paid: Usd,
  surplus_cents: Cents,
  job: Job,
  at: Int,
  today: Date,
) -> Bool {
  party = job.parties.get(at) else return false
  own = total(party.payments, today)
  worked = party.work_through(today).sum(work => work.amount)
  own <= paid + Usd.units(surplus_cents) <= own + sent_past(job.parties, at, today)
    and (surplus_cents == 0 or paid == worked)
}

spec fn total(payments: [Payment], today: Date) -> Usd {
  payments.sum(payment => if payment.has_cleared(today) { payment.amount } else { 0 })
}

// What those above a contractor have paid directly to those below it.
spec fn sent_past(parties: [Party], contractor: Int, today: Date) -> Usd {
  parties.sum(payee => if payee.above.find(contractor) is some(depth) {
    total_from_above(payee.payments, depth + 1, today)
  } else {
    0
  })
}

spec fn total_from_above(payments: [Payment], level: Int, today: Date) -> Usd {
  payments.sum(payment => if payment.has_cleared(today) {
    payment.amount_from_above(level)
  } else {
    0
  })
}

spec fn Payment.amount_from_above(self, level: Int) -> Usd {
  if @payer_level < level { @amount } else { 0 }
}

// The part of a payment that went to one piece of work.
data Credit { payer_level: Size, amount: Amount }

// What a party has been paid for each piece of its work up to today, and what's left over.
pub data Paid { by_work: List<Amount> = [], surplus_cents: Cents = 0 }

// Returns one for each party. Only cleared payments count.
//
// A payment that skips a level, as a joint check does, also pays the contractors in between for the
// same work. No payment ever counts for anyone below its payee.
pub fn paid_amounts(job: Job, today: Date) -> List<Paid> {
  claim result.size == job.parties.size
  claim every at, party in job.parties { result[at].by_work.size == party.work_through(today).size }
  claim every at, paid in result {
    is_accounted_for(paid.by_work.sum(), paid.surplus_cents, job, at, today)
  }

  var credits = List<List<Credit>>.filled(job.work.size, [])
  var paid_by_party = List.filled(job.parties.size, Paid {})

  // In reverse, each party comes after everyone below it, whose credits it may share.
  for at, party in reverse job.parties {
    invariant every done in at..job.parties.size {
      is_accounted_for(
        paid_by_party[done].by_work.sum(),
        paid_by_party[done].surplus_cents,
        job,
        done,
        today,
      )
    }

    invariant every waiting in 0..at {
      credit_for(job.parties[waiting], credits) <= sent_past(job.parties[at..], waiting, today)
    }

    spec before = credits
    paid_by_party[at] = pay(party, today, edit credits)
    prove every waiting in 0..at {
      credit_for(job.parties[waiting], credits)
        <= credit_for(job.parties[waiting], before) + sent_past([party], waiting, today)
    } by {
      reaches_only_those_above(job, at, waiting, before, credits, today)
    }
  }

  paid_by_party
}

fn pay(party: Party, today: Date, edit credits: List<List<Credit>>) -> Paid {
  spec own = total(party.payments, today)
  claim result.by_work.size == party.work_through(today).size
  claim own
    <= result.by_work.sum() + Usd.units(result.surplus_cents)
    <= own + credit_for(party, old credits)
  claim result.surplus_cents == 0
    or result.by_work.sum() == party.work_through(today).sum(work => work.amount)
  claim changes_only(party.work, old credits, credits)
  claim every level: Size {
    adds_at_most(total_from_above(party.payments, level, today), level, old credits, credits)
  }

  work = party.work_through(today)
  var paid = work.map(each => paid_from_above(credits[each.id], party.level()))
  var oldest_unpaid: Size = 0, surplus_cents: Cents = 0
  prove paid.sum() == credit_on_all(work, credits, party.above.size + 1)
  prove paid.sum() <= credit_for(party, credits)
  for at, payment in party.payments {
    invariant paid.size == work.size and is_paid_up_to(oldest_unpaid, work, paid)
    invariant surplus_cents == 0 or oldest_unpaid >= work.size
    invariant 0
      <= paid.sum() + Usd.units(surplus_cents) - total(party.payments[..at], today)
      <= credit_for(party, old credits)
    invariant changes_only(party.work, old credits, credits)

    if payment.status(today) is not :cleared { continue }
    left = apply(payment, work, edit oldest_unpaid, edit paid, edit credits)
    surplus_cents += in_cents(left)
  }

  Paid { by_work: paid, surplus_cents }
}

fn paid_from_above(credits: [Credit], level: Size) -> Amount {
  credits.sum(credit => if credit.payer_level < level { credit.amount } else { 0 })
}

// Pays off the oldest work first, and returns what's left over. That's a deposit, which will go to
// later work once that has been done.
fn apply(
  payment: Payment,
  work: [Work],
  edit next: Size,
  edit paid: List<Amount>,
  edit credits: List<List<Credit>>,
) -> Amount {
  proved require paid.size == work.size and is_paid_up_to(next, work, paid)

  claim paid.size == work.size and is_paid_up_to(next, work, paid) and next >= old next
  claim paid.sum() + result == (old paid).sum() + payment.amount
  claim result == 0 or next >= work.size
  claim changes_only(work, old credits, credits)
  claim every level: Size {
    adds_at_most(payment.amount_from_above(level), level, old credits, credits)
  }

  var left = payment.amount
  while left > 0 and next < work.size {
    // Each cent of the payment has either gone to some work or is still left.
    invariant paid.sum() + left == (old paid).sum() + payment.amount
    invariant every level: Size {
      adds_at_most(
        if payment.payer_level < level { payment.amount - left } else { 0 },
        level,
        old credits,
        credits,
      )
    }

    amount = min(left, work[next].amount - paid[next])
    paid[next] += amount
    left -= amount

    spec before = credits
    credit = Credit { payer_level: payment.payer_level, amount }
    credits[work[next].id].push(credit)
    proof one_more_credit(credit, work[next].id, before, credits)
    if paid[next] == work[next].amount { next += 1 }
  }

  left
}
