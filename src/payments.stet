// Payments, and which work they pay for.

import time { Date }
import ./job { Job, Work }
import ./money { Amount }

pub data Payment {
  id: Text,
  date: Date,
  amount: Amount,
  // The payer's level in the chain of hiring, where the owner's is 0.
  payer_level: Size,
  cleared: Date?,
  bounced: Date?,
}

pub type Status = unsent | pending | cleared | bounced

pub fn Payment.status(self, today: Date) -> Status {
  claim (result == :cleared) == @has_cleared(today)

  if @bounced is some(date) and date <= today { return :bounced }
  if @cleared is some(date) and date <= today { return :cleared }
  if @date <= today { :pending } else { :unsent }
}

// A payment that bounces after it has cleared stops counting from that day.
pub spec fn Payment.has_cleared(self, today: Date) -> Bool {
  (@cleared is some(cleared) and today >= cleared)
    and not (@bounced is some(bounced) and today >= bounced)
}

pub spec fn Payment.may_yet_clear(self, today: Date) -> Bool {
  not (@cleared is some(cleared) and today >= cleared)
    and not (@bounced is some(bounced) and today >= bounced)
}

// The part of a payment that went to one piece of work.
data Credit { payer_level: Size, amount: Amount }

// Returns, for each party, how much it has been paid for each piece of its work up to today. It
// applies the payments that `is_counted` picks.
//
// A payment that skips a level, as a joint check does, also pays the contractors in between for the
// same work. No payment ever counts for anyone below its payee.
pub fn paid_amounts(job: Job, today: Date, is_counted: fn(Payment) -> Bool) -> List<List<Amount>> {
  var credits = List<List<Credit>>.filled(job.work.size, [])
  var paid_by_party = List<List<Amount>>.filled(job.parties.size, [])

  // In reverse, each party comes after everyone below it, whose credits it may share.
  for at, party in reverse job.parties {
    work = party.work_through(today)
    var paid = work.map(each => paid_from_above(credits[each.id], party.level()))
    var oldest_unpaid: Size = 0
    for payment in party.payments {
      if not is_counted(payment) { continue }
      apply(payment, work, edit oldest_unpaid, edit paid, edit credits)
    }

    paid_by_party[at] = paid
  }

  paid_by_party
}

fn paid_from_above(credits: [Credit], level: Size) -> Amount {
  credits.sum(credit => if credit.payer_level < level { credit.amount } else { 0 })
}

// Pays off the oldest work first. What's left over is a deposit, which will go to later work once
// that has been done.
fn apply(
  payment: Payment,
  work: [Work],
  edit next: Size,
  edit paid: List<Amount>,
  edit credits: List<List<Credit>>,
) {
  var left = payment.amount
  while left > 0 and next < work.size {
    amount = min(left, work[next].amount - paid[next])
    paid[next] += amount
    left -= amount
    credits[work[next].id].push(Credit { payer_level: payment.payer_level, amount })
    if paid[next] == work[next].amount { next += 1 }
  }
}
