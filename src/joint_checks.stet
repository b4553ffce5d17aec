// The first step of a plan, where those below the contractors take turns at the money.

part of plans

// The position of a party in the job, and that of its contractor's draft.
data Turn { party: Size, draft: Size }

// What the steps so far will lead to, once they and the owner's uncleared payments take effect.
type Forecast {
  job: Job,
  // This is as of the last `update`.
  standing: Standing,
  // One for each party.
  branches: List<Branch>,
}

// A party and those below it. `unpaid` is what they could file for before the plan's checks, less
// the checks below the party so far.
data Branch { unpaid: Amount, last_check: Check? = none }

// Adds the steps to each contractor's draft, and returns how the job will stand after all of them.
fn write_joint_checks(edit drafts: List<Draft>, job: Job, today: Date) -> Standing {
  proved require every draft in drafts { draft.adds_up() and draft.steps.is_empty() }

  claim drafts.map(draft => draft.payment) == (old drafts).map(draft => draft.payment)
  claim every draft in drafts { draft.adds_up() and keeps_to_bills(draft.steps, job, today) }

  var forecast = Forecast(job, today)
  for turns in turns_by_depth(job) {
    invariant every draft in drafts { draft.adds_up() and keeps_to_bills(draft.steps, job, today) }
    invariant forecast.is_of(job, today)

    is_passed_over = passed_over(job, forecast.standing)
    for turn in turns {
      take_turn(turn.party, is_passed_over[turn.party], edit drafts[turn.draft], edit forecast, job)
    }

    // A step changes no claim but those of its party and the contractors above it. So one Standing
    // serves for everyone at the same depth.
    forecast.update()
  }

  forecast.standing
}

// Adds the party's step to its contractor's draft, if it has one.
fn take_turn(
  party: Size,
  is_passed_over: Bool,
  edit draft: Draft,
  edit forecast: Forecast,
  job: Job,
) {
  spec today = old forecast.standing.date
  proved require forecast.is_of(job, forecast.standing.date)

  claim forecast.is_of(job, today) and draft.payment == old draft.payment
  claim if (old draft).adds_up() { draft.adds_up() }
  claim if keeps_to_bills(old draft.steps, job, today) { keeps_to_bills(draft.steps, job, today) }

  affordable = min(draft.left, unpaid_bills(job, party, forecast.standing.date))
  step = forecast.step_for(party, most: if is_passed_over { 0 } else { affordable }) else return
  forecast.suppose(party, step)
  draft.add(step)
}

// Returns a list for each depth below the contractors, deepest first.
fn turns_by_depth(job: Job) -> List<List<Turn>> {
  var by_depth = List<List<Turn>>()

  // The drafts are in the order of the contractors, each of which comes before those below it.
  var draft_of = List<Size>.filled(job.parties.size, 0), draft_count: Size = 0
  for at, party in job.parties {
    if party.above.first() is some(contractor) {
      by_depth.grow_to(party.above.size, [])
      by_depth[party.above.size - 1].push(Turn { party: at, draft: draft_of[contractor] })
    } else {
      draft_of[at] = draft_count
      draft_count += 1
    }
  }

  by_depth.reversed()
}

// Says of each party whether it gets no check, if its turn comes while the job stands like this.
fn passed_over(job: Job, standing: Standing) -> List<Bool> {
  // The money for a claim that's left mustn't go to anyone above it.
  var is_passed_over = has_claim_below(standing.accounts)

  // Someone else's uncleared payment may yet clear, and then a joint check would pay twice those
  // that it goes to or skips.
  for at, payee in job.parties {
    for payment in payee.payments {
      if not payment.is_from_owner() and payment.status(standing.date) is :pending {
        is_passed_over[at] = true
        for skipped in payee.above[payment.payer_level..] { is_passed_over[skipped] = true }
      }
    }
  }

  is_passed_over
}

// Says of each party whether anyone below it has a claim.
fn has_claim_below(accounts: [Account]) -> List<Bool> {
  var found = List.filled(accounts.size, false)

  // In reverse, each party comes after everyone it hired.
  for at, account in reverse accounts {
    hirer = account.above.last() else continue
    found[hirer] = found[hirer] or found[at] or account.claimable() > 0
  }

  found
}

// What a party has billed, less the payments to it that have cleared or are supposed to.
fn unpaid_bills(job: Job, party: Size, today: Date) -> Amount {
  claim result == max(job.billed(party, today) - received(job.parties[party], today), 0)

  received_cents = cents_of(
    job.parties[party].payments,
    payment => payment.status(today) is :cleared or payment.is_owners_and_pending(today),
  )
  left_after(job.billed(party, today), received_cents)
}

fn Forecast.new(job: Job, today: Date) -> Forecast {
  var supposed = copy job
  supposed.suppose_owners_payments_clear(today)

  standing = Standing(supposed, today)
  branches =
    exposure_by_branch(standing.accounts, standing.work_count).map(unpaid => Branch { unpaid })
  Forecast { job: supposed, standing, branches }
}

// Decides a party's turn, where `most` limits its check. Its claim can be more than its share,
// since a check below it may be applied to work that it had no claim on.
fn Forecast.step_for(self, party: Size, most: Amount) -> Step? {
  claim if result is some(:joint_check(cheque)) {
    cheque.payee == @standing.accounts[party].name and 0 < cheque.amount <= most
  }

  account = @standing.accounts[party]
  branch = @branches[party]
  share = min(branch.unpaid, account.claimable())
  if check_to(account, min(share, most), due: share) is some(cheque) { return :joint_check(cheque) }
  if share == account.claimable() { return none }

  cheque = branch.last_check else panic("only a check below makes a share less than a claim")
  :waiver(HirersWaiver {
    signer: account.name,
    payee: cheque.payee,
    amount: cheque.amount,
    through: waiver_date(account),
    except: share,
  })
}

// Supposes that a party's step has taken effect.
fn Forecast.suppose(edit self, party: Size, step: Step) {
  today = @standing.date
  match step {
    :joint_check(cheque) => {
      @job.suppose_check_clears(party, cheque.amount, today)
      @job.suppose_waiver(party, cheque.amount, cheque.through, cheque.except, today)
      for contractor in @standing.accounts[party].above { @branches[contractor].pay(cheque) }
    }
    :waiver(waiver) =>
      @job.suppose_waiver(party, waiver.amount, waiver.through, waiver.except, today)
  }
}

fn Forecast.update(edit self) { @standing = Standing(@job, @standing.date) }

fn Branch.pay(edit self, cheque: Check) {
  @unpaid -= cheque.amount
  @last_check = cheque
}

// It's for that day, and has that job's parties.
spec fn Forecast.is_of(self, job: Job, today: Date) -> Bool {
  @standing.date == today and every at, party in job.parties {
    @job.parties.get(at)?.name == party.name and @standing.accounts.get(at)?.name == party.name
  }
}
