// Where a job stands at the end of one day.

import time { Date }
import ./accounts { Account }
import ./deadlines { Completion }
import ./estimates { is_right_estimate }
import ./exposure { are_sums_below, largest_claim, sum_estimates_below, total_exposure }
import ./job { Job, is_in_order }
import ./money { Amount, Cents }
import ./payments { is_accounted_for, paid_amounts }

pub data Standing {
  date: Date,
  completion: Completion?,
  // One for each party, in the job's order.
  accounts: List<Account>,
  // How many pieces of work have been done so far. Their ids are the numbers below this.
  work_count: Size,
  // The most that liens could come to, with each piece of work counted once.
  exposure: Amount,
  // For each party, the sum of the open estimates below it. These are no part of the exposure.
  estimated_cents_below: List<Cents>,
}

// Anything in the history that's dated after `today` is ignored.
pub fn Standing.new(job: Job, today: Date) -> Standing {
  claim result.accounts.size == job.parties.size
  claim result.date == today and result.completion == job.completion(today)

  // Each party has a line for all the work so far that it could claim for, oldest first.
  claim every at, party in job.parties {
    account = result.accounts[at]
    account.name == party.name
      and account.above == party.above
      and account.lines.map(line => line.work) == party.work.filter(work => work.date <= today)
  }

  // Only cleared payments that reach a party come off its claim, and none of them goes missing.
  claim every at, account in result.accounts {
    is_accounted_for(account.lines.sum(line => line.paid), account.surplus_cents, job, at, today)
  }

  // Only a party's own waivers count against it, once they're in effect and as far as they reach.
  claim every at, party in job.parties { result.accounts[at].respects(party.waivers, today) }

  // Nobody is shown as too late while they still have time.
  claim every at, party in job.parties {
    result.accounts[at].keeps_time(party, job.rules, job.completion(today), today)
  }

  // An estimate stays open until it's worked off, paid, waived or too late.
  claim every at, party in job.parties {
    account = result.accounts[at]
    is_right_estimate(
      account.estimate,
      party,
      account.surplus_cents,
      job.rules,
      job.completion(today),
      job.cut_off(today),
      today,
    )
  }

  // Whatever work or completion the job has, it reopens nothing that a final waiver has closed.
  // Only a newer estimate from the signer can.
  claim every at, party in job.parties {
    every waiver in party.waivers {
      if waiver.final
          and waiver.binds(today)
          and party.estimates.all(((given, _)) => not waiver.signed < given <= today) {
        result.accounts[at].open_estimate() <= waiver.except
      }
    }
  }

  // A party counts for the larger of its open estimate and the sum for those it hired.
  claim are_sums_below(result.estimated_cents_below, result.accounts)

  // Each piece of work counts once, at the largest claim on it. So the total hides nobody's claim,
  // and is never more than the work that has been done.
  claim result.exposure
    == range_list(0, job.work.size).sum(id => largest_claim(result.accounts, id))
  claim every account in result.accounts {
    account.lines.sum(line => line.claimable()) <= result.exposure
  }

  claim result.exposure <= job.work.sum(work => if work.date <= today { work.amount } else { 0 })

  completion = job.completion(today)
  cut_off = job.cut_off(today)
  paid = paid_amounts(job, today)
  accounts = List.filled_by(
    job.parties.size,
    at => Account(job.parties[at], paid[at], job.rules, completion, cut_off, today),
  )
  prove every at, account in accounts { account.lines.map(line => line.paid) == paid[at].by_work }
  prove every at, account in accounts {
    account.lines.sum(line => line.paid) == paid[at].by_work.sum()
  }

  prove every account in accounts { is_in_order(account.lines.map(line => line.work)) }
  exposure = total_exposure(accounts, job.work.size)
  prove every account in accounts {
    every line in account.lines {
      job.work.get(line.work.id) == line.work and line.work.date <= today
    }
  }

  Standing {
    date: today,
    completion,
    accounts,
    work_count: job.work.partition_point(work => work.date <= today),
    exposure,
    estimated_cents_below: sum_estimates_below(accounts),
  }
}
