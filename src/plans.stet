// Which checks to write today, out of what's left to pay each of the owner's contractors.

import time { Date }
import ./accounts { Account }
import ./closeout { FinalPayment, final_payments, risk_below }
import ./job { Job }
import ./money { Amount, Cents }
import ./standing { Standing }

pub data Plan {
  // Its `balance` is what the plan splits. Its verdict is for the job as it stands, before any
  // check.
  payment: FinalPayment,
  // Deepest first, and then in the order of the job's parties.
  joint_checks: List<Check>,
  // Those below the contractor who could still file, once the joint checks have cleared.
  still_open: List<Text>,
  // What they could file for is held back as far as the money goes, and the rest is the shortfall.
  holdback: Amount,
  shortfall_cents: Cents,
  contractors_check: Check?,
}

// It's handed over for a conditional waiver that states `amount`, runs through `through` and
// excepts `except`.
pub data Check { payee: Text, amount: Amount, through: Date, except: Amount }

// A plan as far as its joint checks, and the money that they leave.
data Draft { payment: FinalPayment, joint_checks: List<Check> = [], left: Amount }

// Returns one for each party that the owner hired. Each step supposes that the owner's uncleared
// payments and the checks before it have cleared, with their waivers.
pub fn payment_plans(job: Job, today: Date) -> List<Plan> {
  claim result.map(plan => plan.payment) == final_payments(job, today)
  claim every plan in result { plan.adds_up() }

  contractors = List.filled_by(job.parties.size, at => at).filter(at => job.parties[at].is_direct())
  var drafts = final_payments(job, today).map(payment => Draft { payment, left: payment.balance })
  var supposed = copy job
  supposed.suppose_owners_payments_clear(today)

  // A check changes no claim but those of its payee and the contractors above it. So one Standing
  // serves for everyone at the same depth.
  for payees in payees_by_depth(job, today) {
    invariant every draft in drafts { draft.adds_up() }

    accounts = Standing(supposed, today).accounts
    for at in payees {
      invariant every draft in drafts { draft.adds_up() }

      account = accounts[at]
      edit draft = drafts[contractors.find(account.above[0]) else panic("a chain starts with one")]
      cheque = check_to(account, min(account.claimable(), draft.left)) else continue
      supposed.suppose_check_clears(at, cheque.amount, cheque.through, cheque.except, today)
      draft.left -= cheque.amount
      draft.joint_checks.push(cheque)
    }
  }

  standing = Standing(supposed, today)
  List.filled_by(drafts.size, at => finish(drafts[at], standing, contractors[at], job.work.size))
}

// Returns the positions of those who may get a joint check, with a list for each depth, deepest
// first.
fn payees_by_depth(job: Job, today: Date) -> List<List<Size>> {
  // Someone else's uncleared payment may yet clear, and then a joint check would pay them twice.
  var passed_over = Set<Size>()
  for at, payee in job.parties {
    for payment in payee.payments {
      if payment.payer_level > 0 and payment.status(today) is :pending {
        passed_over.add(at)
        passed_over.extend(payee.above[payment.payer_level..])
      }
    }
  }

  var by_depth = List<List<Size>>()
  for at, party in job.parties {
    if party.is_direct() or passed_over.has(at) { continue }
    by_depth.grow_to(party.above.size, [])
    by_depth[party.above.size - 1].push(at)
  }

  by_depth.filter(payees => not payees.is_empty()).reversed()
}

// Holds back what those below could still file for, and gives the contractor the rest.
fn finish(draft: Draft, standing: Standing, contractor: Size, work_count: Size) -> Plan {
  claim result.payment == draft.payment and if draft.adds_up() { result.adds_up() }

  risk = risk_below(standing, contractor, work_count)
  needed = risk?.total_cents() else 0
  holdback = Amount.units(Int(min(needed, i128(draft.left.units))))
  Plan {
    payment: draft.payment,
    joint_checks: draft.joint_checks,
    still_open: risk?.parties else [],
    holdback,
    shortfall_cents: needed - holdback.units,
    contractors_check: check_to(standing.accounts[contractor], draft.left - holdback),
  }
}

// Returns none in place of a check for nothing.
fn check_to(payee: Account, amount: Amount) -> Check? {
  if amount == 0 { return none }

  last = payee.lines.last() else panic("a claim or a balance is for some work")
  Check {
    payee: payee.name,
    amount,
    through: payee.estimate?.cut_off else last.work.date,
    except: max(payee.claimable() - amount, 0),
  }
}

// The checks and the holdback come to just what's left to pay. No check is for nothing, and the
// contractor gets none while the holdback falls short.
spec fn Plan.adds_up(self) -> Bool {
  @joint_checks.sum(cheque => cheque.amount) + @holdback + (@contractors_check?.amount else 0)
      == @payment.balance
    and (every cheque in @joint_checks { cheque.amount > 0 })
    and if @contractors_check is some(cheque) { cheque.amount > 0 and @shortfall_cents == 0 }
}

spec fn Draft.adds_up(self) -> Bool {
  @joint_checks.sum(cheque => cheque.amount) + @left == @payment.balance
    and every cheque in @joint_checks { cheque.amount > 0 }
}
