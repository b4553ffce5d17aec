// Which checks to write today, out of what's left to pay each of the owner's contractors.

part joint_checks

import time { Date }
import ./accounts { Account }
import ./closeout { FinalPayment, final_payments, risk_below }
import ./exposure { exposure_by_branch }
import ./job { Job, Party }
import ./money { Amount, Cents, Usd, in_cents, left_after }
import ./payments { cents_of }
import ./standing { Standing }

pub data Plan {
  // Its `balance` is what the plan splits. Its verdict is for the job as it stands, before any
  // check.
  payment: FinalPayment,
  // Deepest first, and then in the order of the job's parties.
  steps: List<Step>,
  // Those below the contractor who could still file, once the steps have taken effect.
  still_open: List<Text>,
  // What they could file for is held back as far as the money goes, and the rest is the shortfall.
  holdback: Amount,
  shortfall_cents: Cents,
  contractors_check: Check?,
}

// What the plan does for one party below the contractor.
pub type Step = joint_check(Check) | waiver(HirersWaiver)

// It's handed over for a conditional waiver that states `amount`, runs through `through` and
// excepts `except`.
pub data Check { payee: Text, amount: Amount, through: Date, except: Amount }

// A conditional waiver from a party that gets no check. It names the plan's joint check to `payee`,
// who is below the signer, and states that check's `amount`.
pub data HirersWaiver { signer: Text, payee: Text, amount: Amount, through: Date, except: Amount }

// A plan as far as its steps, and the money that they leave. `contractor` is a position in the job.
data Draft { contractor: Size, payment: FinalPayment, steps: List<Step> = [], left: Amount }

pub fn Plan.joint_checks(self) -> List<Check> {
  @steps.filter_map(step => if step is :joint_check(cheque) { some(cheque) } else { none })
}

// Returns one for each party that the owner hired. Each step supposes that the owner's uncleared
// payments and the checks before it have cleared, and that the waivers before it are in effect.
pub fn payment_plans(job: Job, today: Date) -> List<Plan> {
  claim result.map(plan => plan.payment) == final_payments(job, today)
  claim every plan in result { plan.adds_up() }
  claim every plan in result { keeps_to_bills(plan.steps, job, today) }

  // 1. Those below each contractor get joint checks.
  var drafts = empty_drafts(job, today)
  after_steps = write_joint_checks(edit drafts, job, today)
  drafts.map(draft => finish(draft, after_steps))
}

fn empty_drafts(job: Job, today: Date) -> List<Draft> {
  contractors = List.filled_by(job.parties.size, at => at).filter(at => job.parties[at].is_direct())
  payments = final_payments(job, today)
  List.filled_by(payments.size, at => Draft {
    contractor: contractors[at],
    payment: payments[at],
    left: payments[at].balance,
  })
}

fn Draft.add(edit self, take step: Step) {
  if step is :joint_check(cheque) { @left -= cheque.amount }
  @steps.push(step)
}

fn finish(draft: Draft, after_steps: Standing) -> Plan {
  claim result.payment == draft.payment and if draft.adds_up() { result.adds_up() }

  // 2. What those below could still file for is held back, as far as the money goes.
  risk = risk_below(after_steps, draft.contractor)
  needed_cents = risk?.total_cents() else 0
  rest = left_after(draft.left, needed_cents)
  holdback = draft.left - rest

  // 3. The contractor gets the rest.
  contractor = after_steps.accounts[draft.contractor]
  contractors_check = check_to(contractor, rest, due: contractor.claimable())
  Plan {
    payment: draft.payment,
    steps: draft.steps,
    still_open: risk?.parties else [],
    holdback,
    shortfall_cents: needed_cents - in_cents(holdback),
    contractors_check,
  }
}

// Returns none in place of a check for nothing. Its waiver excepts what it leaves of `due`.
fn check_to(payee: Account, amount: Amount, due: Amount) -> Check? {
  if amount == 0 { return none }
  Check { payee: payee.name, amount, through: waiver_date(payee), except: max(due - amount, 0) }
}

fn waiver_date(signer: Account) -> Date {
  last = signer.lines.last() else panic("a claim or a balance is for some work")
  signer.estimate?.cut_off else last.work.date
}

// The checks and the holdback come to just what's left to pay. No check is for nothing, and the
// contractor gets none while the holdback falls short.
spec fn Plan.adds_up(self) -> Bool {
  @steps.sum(step => step.cost()) + @holdback + (@contractors_check?.amount else 0)
      == @payment.balance
    and (every step in @steps {
      if step is :joint_check(cheque) { cheque.amount > 0 }
    })
    and if @contractors_check is some(cheque) { cheque.amount > 0 and @shortfall_cents == 0 }
}

spec fn Draft.adds_up(self) -> Bool {
  @steps.sum(step => step.cost()) + @left == @payment.balance and every step in @steps {
    if step is :joint_check(cheque) { cheque.amount > 0 }
  }
}

spec fn Step.cost(self) -> Amount {
  if self is :joint_check(cheque) { cheque.amount } else { 0 }
}

// No joint check takes what its payee has been paid past what it has billed.
spec fn keeps_to_bills(steps: [Step], job: Job, today: Date) -> Bool {
  every step in steps { step.keeps_to_bills(job, today) }
}

spec fn Step.keeps_to_bills(self, job: Job, today: Date) -> Bool {
  :joint_check(cheque) = self else return true
  any at, party in job.parties {
    party.name == cheque.payee and received(party, today) + cheque.amount <= job.billed(at, today)
  }
}

// The party's own cleared payments, and those that the owner has sent it and may yet clear.
spec fn received(party: Party, today: Date) -> Usd {
  party.payments.sum(
    payment => if payment.has_cleared(today)
        or (payment.was_sent_by_owner()
          and payment.date <= today
          and payment.may_yet_clear(today)) {
      payment.amount
    } else {
      0
    }
  )
}
