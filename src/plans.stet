// Which checks to write today, out of what's left to pay each of the owner's contractors.

import time { Date }
import ./accounts { Account }
import ./closeout { FinalPayment, final_payments, risk_below }
import ./exposure { exposure_by_branch }
import ./job { Job, Party }
import ./money { Amount, Cents, Usd }
import ./standing { Standing }

pub data Plan {
  // Its `balance` is what the plan splits. Its verdict is for the job as it stands, before any
  // check.
  payment: FinalPayment,
  // Deepest first, and then in the order of the job's parties.
  steps: List<Step>,
  // Those below the contractor who could still file, once the steps have taken effect.
  still_open: List<Text>,
  // What they could file for is held back as far as the money goes, and the rest is the shortfall.
  holdback: Amount,
  shortfall_cents: Cents,
  contractors_check: Check?,
}

// What the plan does for one party below the contractor.
pub type Step = joint_check(Check) | waiver(HirersWaiver)

// It's handed over for a conditional waiver that states `amount`, runs through `through` and
// excepts `except`.
pub data Check { payee: Text, amount: Amount, through: Date, except: Amount }

// A conditional waiver from a party that gets no check. It names the plan's joint check to `payee`,
// who is below the signer, and states that check's `amount`.
pub data HirersWaiver { signer: Text, payee: Text, amount: Amount, through: Date, except: Amount }

// A plan as far as its steps, and the money that they leave.
data Draft { payment: FinalPayment, steps: List<Step> = [], left: Amount }

// A party and those below it. `unpaid` is what they could file for before the plan's checks, less
// the checks below the party so far.
data Branch { unpaid: Amount, last_check: Check? = none }

pub fn Plan.joint_checks(self) -> List<Check> {
  @steps.filter_map(step => if step is :joint_check(cheque) { some(cheque) } else { none })
}

// Returns one for each party that the owner hired. Each step supposes that the owner's uncleared
// payments and the checks before it have cleared, and that the waivers before it are in effect.
pub fn payment_plans(job: Job, today: Date) -> List<Plan> {
  claim result.map(plan => plan.payment) == final_payments(job, today)
  claim every plan in result { plan.adds_up() }
  claim every plan in result { keeps_to_bills(plan.steps, job, today) }

  contractors = List.filled_by(job.parties.size, at => at).filter(at => job.parties[at].is_direct())
  var drafts = final_payments(job, today).map(payment => Draft { payment, left: payment.balance })
  var supposed = copy job
  supposed.suppose_owners_payments_clear(today)

  var standing = Standing(supposed, today)
  var branches =
    exposure_by_branch(standing.accounts, job.work.size).map(unpaid => Branch { unpaid })
  var passed_over = awaiting_others_payments(job, today)

  // A step changes no claim but those of its party and the contractors above it. So one Standing
  // serves for everyone at the same depth.
  for parties in turns_by_depth(job) {
    invariant every draft in drafts { draft.adds_up() and keeps_to_bills(draft.steps, job, today) }
    invariant every at, party in job.parties { standing.accounts.get(at)?.name == party.name }

    for at in parties {
      account = standing.accounts[at]
      edit draft = drafts[contractors.find(account.above[0]) else panic("a chain starts with one")]
      affordable = min(draft.left, unpaid_bills(job, at, today))
      most: Amount = if passed_over.has(at) { 0 } else { affordable }
      step = step_for(account, branches[at], most) else continue
      prove account.name == job.parties[at].name
      prove step.keeps_to_bills(job, today)

      match step {
        :joint_check(cheque) => {
          supposed.suppose_check_clears(at, cheque.amount, today)
          supposed.suppose_waiver(at, cheque.amount, cheque.through, cheque.except, today)
          draft.left -= cheque.amount
          for hirer in account.above { branches[hirer].pay(cheque) }
        }
        :waiver(waiver) =>
          supposed.suppose_waiver(at, waiver.amount, waiver.through, waiver.except, today)
      }

      draft.steps.push(step)
    }

    // The money for a claim that's left mustn't go to anyone above it.
    standing = Standing(supposed, today)
    for at in parties {
      account = standing.accounts[at]
      if account.claimable() > 0 { passed_over.extend(account.above) }
    }
  }

  List.filled_by(drafts.size, at => finish(drafts[at], standing, contractors[at], job.work.size))
}

// Returns the positions of those below the contractors, with a list for each depth, deepest first.
fn turns_by_depth(job: Job) -> List<List<Size>> {
  var by_depth = List<List<Size>>()
  for at, party in job.parties {
    if party.is_direct() { continue }
    by_depth.grow_to(party.above.size, [])
    by_depth[party.above.size - 1].push(at)
  }

  by_depth.reversed()
}

// Someone else's uncleared payment may yet clear, and then a joint check would pay these twice.
fn awaiting_others_payments(job: Job, today: Date) -> Set<Size> {
  var awaiting = Set<Size>()
  for at, payee in job.parties {
    for payment in payee.payments {
      if payment.payer_level > 0 and payment.status(today) is :pending {
        awaiting.add(at)
        awaiting.extend(payee.above[payment.payer_level..])
      }
    }
  }

  awaiting
}

// What a party has billed, less the payments to it that have cleared or are supposed to.
fn unpaid_bills(job: Job, party: Size, today: Date) -> Amount {
  claim result == max(job.billed(party, today) - received(job.parties[party], today), 0)

  // They come off one at a time, since their total may be too large for an Amount.
  var left = job.billed(party, today)
  for payment in job.parties[party].payments {
    if payment.status(today) is :cleared or payment.is_owners_and_pending(today) {
      left = max(left - payment.amount, 0)
    }
  }

  left
}

// Decides a party's turn, where `most` limits its check. Its claim can be more than its share,
// since a check below it may be applied to work that it had no claim on.
fn step_for(account: Account, branch: Branch, most: Amount) -> Step? {
  claim if result is some(:joint_check(cheque)) {
    cheque.payee == account.name and 0 < cheque.amount <= most
  }

  share = min(branch.unpaid, account.claimable())
  if check_to(account, min(share, most), due: share) is some(cheque) { return :joint_check(cheque) }
  if share == account.claimable() { return none }

  cheque = branch.last_check else panic("only a check below makes a share less than a claim")
  :waiver(HirersWaiver {
    signer: account.name,
    payee: cheque.payee,
    amount: cheque.amount,
    through: waiver_date(account),
    except: share,
  })
}

fn Branch.pay(edit self, cheque: Check) {
  @unpaid -= cheque.amount
  @last_check = cheque
}

// Holds back what those below could still file for, and gives the contractor the rest.
fn finish(draft: Draft, standing: Standing, contractor: Size, work_count: Size) -> Plan {
  claim result.payment == draft.payment and if draft.adds_up() { result.adds_up() }

  risk = risk_below(standing, contractor, work_count)
  needed = risk?.total_cents() else 0
  holdback = Amount.units(Int(min(needed, i128(draft.left.units))))
  account = standing.accounts[contractor]
  Plan {
    payment: draft.payment,
    steps: draft.steps,
    still_open: risk?.parties else [],
    holdback,
    shortfall_cents: needed - holdback.units,
    contractors_check: check_to(account, draft.left - holdback, due: account.claimable()),
  }
}

// Returns none in place of a check for nothing. Its waiver excepts what it leaves of `due`.
fn check_to(payee: Account, amount: Amount, due: Amount) -> Check? {
  if amount == 0 { return none }
  Check { payee: payee.name, amount, through: waiver_date(payee), except: max(due - amount, 0) }
}

fn waiver_date(signer: Account) -> Date {
  last = signer.lines.last() else panic("a claim or a balance is for some work")
  signer.estimate?.cut_off else last.work.date
}

// The checks and the holdback come to just what's left to pay. No check is for nothing, and the
// contractor gets none while the holdback falls short.
spec fn Plan.adds_up(self) -> Bool {
  @steps.sum(step => step.cost()) + @holdback + (@contractors_check?.amount else 0)
      == @payment.balance
    and (every step in @steps {
      if step is :joint_check(cheque) { cheque.amount > 0 }
    })
    and if @contractors_check is some(cheque) { cheque.amount > 0 and @shortfall_cents == 0 }
}

spec fn Draft.adds_up(self) -> Bool {
  @steps.sum(step => step.cost()) + @left == @payment.balance and every step in @steps {
    if step is :joint_check(cheque) { cheque.amount > 0 }
  }
}

spec fn Step.cost(self) -> Amount {
  if self is :joint_check(cheque) { cheque.amount } else { 0 }
}

// No joint check takes what its payee has been paid past what it has billed.
spec fn keeps_to_bills(steps: [Step], job: Job, today: Date) -> Bool {
  every step in steps { step.keeps_to_bills(job, today) }
}

spec fn Step.keeps_to_bills(self, job: Job, today: Date) -> Bool {
  :joint_check(cheque) = self else return true
  any at, party in job.parties {
    party.name == cheque.payee and received(party, today) + cheque.amount <= job.billed(at, today)
  }
}

// The party's own cleared payments, and those that the owner has sent it and may yet clear.
spec fn received(party: Party, today: Date) -> Usd {
  party.payments.sum(
    payment => if payment.has_cleared(today)
        or (payment.payer_level == 0 and payment.date <= today and payment.may_yet_clear(today)) {
      payment.amount
    } else {
      0
    }
  )
}
