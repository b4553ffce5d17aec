// Signed waivers, and how much of a party's unpaid work they release.

import time { Date }
import ./money { Amount, Cents, in_cents }
import ./payments { Payment }

pub data Waiver {
  signed: Date,
  through: Date,
  // How much the signer keeps its right to, such as retention.
  except: Amount,
  // The least that its payment can be, if it says.
  amount: Amount?,
  condition: Condition,
  // Whether its signer is finished with the job.
  final: Bool = false,
  // What its signer's earlier waivers ask of the same payment. `amount` comes on top of that.
  earlier_cents: Cents,
}

pub type Condition =
  | unconditional
  | on_payment(Payment)
  | on_future_payment  // It's conditional, and its payment isn't in the history yet.

// What one waiver says on its face. It takes all of a signer's to make a Waiver from it, since they
// may share a payment.
pub data Signing {
  signed: Date,
  through: Date,
  except: Amount,
  amount: Amount?,
  condition: Condition,
  final: Bool,
}

// The unpaid part of one piece of work.
pub data Debt { date: Date, amount: Amount }

pub fn Waiver.is_in_effect(self, today: Date) -> Bool {
  @signed <= today and match @condition {
    :unconditional => true
    :on_payment(payment) => payment.status(today) is :cleared and @is_met_by(payment)
    :on_future_payment => false
  }
}

// Whether it has been signed, and will take effect when a payment clears.
pub fn Waiver.is_waiting(self, today: Date) -> Bool {
  @signed <= today and match @condition {
    :unconditional => false
    :on_payment(payment) => match payment.status(today) {
      :unsent => true  // Whatever its size, a later entry mustn't change today's report.
      :pending => @is_met_by(payment)
      :cleared | :bounced => false
    }
    :on_future_payment => true
  }
}

fn Waiver.is_met_by(self, payment: Payment) -> Bool {
  stated = @amount else return true
  in_cents(payment.amount) >= in_cents(stated) + @earlier_cents
}

// Returns one party's waivers, given all that it has signed.
pub fn waivers_from(signings: [Signing]) -> List<Waiver> {
  claim result.size == signings.size
  claim every at, waiver in result {
    waiver == signings[at].waiver(waiver.earlier_cents)
      and waiver.earlier_cents == waiver.cents_stated_earlier(result)
  }

  signings.map(signing => signing.waiver(signing.earlier_cents(signings)))
}

pub fn Signing.waiver(self, earlier_cents: Cents) -> Waiver {
  Signing { signed, through, except, amount, condition, final } = self
  Waiver { signed, through, except, amount, condition, final, earlier_cents }
}

fn Signing.earlier_cents(self, signings: [Signing]) -> Cents {
  signings.sum(other => if other.is_earlier_on_same_payment(self) {
    in_cents(other.amount else 0)
  } else {
    0
  })
}

// One that was signed later is never earlier, or it would change the report for a day before that.
fn Signing.is_earlier_on_same_payment(self, other: Signing) -> Bool {
  @through < other.through
    and @signed <= other.signed
    and @condition is :on_payment(own)
    and other.condition is :on_payment(others)
    and own.id == others.id
}

// Nobody waives work in advance, so a stated date that's after the signing doesn't help.
pub fn Waiver.covers(self, worked: Date) -> Bool { worked <= @through and worked <= @signed }

// An estimate that's given after the day of signing is a new order, so no waiver is final for it.
pub fn Waiver.is_final_for(self, estimated: Date) -> Bool { @final and estimated <= @signed }

// What has to be true for a waiver to release work that was done on `worked`. It's written apart
// from the functions above, so that the claims check them.
pub spec fn Waiver.may_release(self, worked: Date, today: Date) -> Bool {
  @binds(today) and @through >= worked and @signed >= worked
}

// It has been signed, and any payment that it waits for has cleared and is large enough.
pub spec fn Waiver.binds(self, today: Date) -> Bool {
  (@condition is :unconditional
      or (@condition is :on_payment(payment)
        and payment.has_cleared(today)
        and @asks_at_most(payment.amount)))
    and today >= @signed
}

// Whether all that's missing, for it to release the whole of that work, is that a payment clears.
// A payment that's dated later is no part of today's report, and so neither is its size.
pub spec fn Waiver.will_release(self, worked: Date, today: Date) -> Bool {
  (@condition is :on_future_payment
      or (@condition is :on_payment(payment)
        and payment.may_yet_clear(today)
        and (payment.date > today or @asks_at_most(payment.amount))))
    and @except == 0
    and @through >= worked
    and today >= @signed >= worked
}

spec fn Waiver.asks_at_most(self, paid: Amount) -> Bool {
  if @amount is some(stated) { stated.units + @earlier_cents <= paid.units } else { true }
}

// On no day does one of a signer's waivers bind unless its payment covers its amount, on top of
// what the earlier ones state.
pub spec fn spends_each_payment_once(waivers: [Waiver]) -> Bool {
  every waiver in waivers {
    every day: Date {
      if waiver.binds(day)
          and waiver.condition is :on_payment(payment)
          and waiver.amount is some(stated) {
        stated.units + waiver.cents_stated_earlier(waivers) <= payment.amount.units
      }
    }
  }
}

// Adds up the waivers that name the same payment, run through an earlier date and were signed no
// later.
pub spec fn Waiver.cents_stated_earlier(self, waivers: [Waiver]) -> Int {
  :on_payment(payment) = @condition else return 0
  waivers.sum(
    other => if other.condition is :on_payment(named)
        and named.id == payment.id
        and @through > other.through
        and @signed >= other.signed
        and other.amount is some(stated) {
      stated.units
    } else {
      0
    }
  )
}

// Returns how much of each debt is waived. The debts are oldest first.
pub fn waived_amounts(waivers: [Waiver], debts: [Debt], today: Date) -> List<Amount> {
  claim result.size == debts.size
  claim every at, debt in debts { result[at] <= debt.amount }

  // No work is released before a waiver's payment clears, or beyond its stated date.
  claim every at, debt in debts {
    result[at] == 0 or any waiver in waivers { waiver.may_release(debt.date, today) }
  }

  // A waiver that excepts nothing releases all that it may.
  claim every waiver in waivers {
    every at, debt in debts {
      if waiver.except == 0 and waiver.may_release(debt.date, today) { result[at] == debt.amount }
    }
  }

  var waived = List<Amount>.filled(debts.size, 0)
  for waiver in waivers {
    if not waiver.is_in_effect(today) { continue }
    waiver.release(debts, edit waived)
  }

  waived
}

// Raises each waived amount to what this waiver releases. What it excepts is the newest of the
// debts that it covers, since those are the last to be paid.
fn Waiver.release(self, debts: [Debt], edit waived: List<Amount>) {
  require waived.size == debts.size

  claim waived.size == debts.size
  claim every at, debt in debts { @is_applied(debt, (old waived)[at], waived[at]) }

  var left_to_keep = @except
  for at, debt in reverse debts {
    invariant waived.size == debts.size and 0 <= left_to_keep <= @except

    if not @covers(debt.date) { continue }
    kept = min(left_to_keep, debt.amount)
    left_to_keep -= kept
    waived[at] = max(waived[at], debt.amount - kept)
  }
}

spec fn Waiver.is_applied(self, debt: Debt, before: Amount, after: Amount) -> Bool {
  if not @covers(debt.date) { return after == before }
  max(before, debt.amount - @except) <= after <= max(before, debt.amount)
}
