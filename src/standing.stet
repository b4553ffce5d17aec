// Where a job stands at the end of one day.

import time { Date }
import ./accounts { Account }
import ./deadlines { Completion }
import ./exposure { exposure_by_work }
import ./job { Job }
import ./money { Amount }
import ./payments { paid_amounts }

pub data Standing {
  date: Date,
  completion: Completion?,
  // One for each party, in the job's order.
  accounts: List<Account>,
  // The most that liens could come to, with each piece of work counted once.
  exposure: Amount,
}

// Anything in the history that's dated after `today` is ignored.
pub fn Standing.new(job: Job, today: Date) -> Standing {
  claim result.accounts.size == job.parties.size
  claim result.date == today and result.completion == job.completion(today)

  // Each party has a line for all the work so far that it could claim for, oldest first.
  claim every at, party in job.parties {
    account = result.accounts[at]
    account.name == party.name
      and account.above == party.above
      and account.lines.map(line => line.work) == party.work.filter(work => work.date <= today)
  }

  // Only a party's own waivers count against it, once they're in effect and as far as they reach.
  claim every at, party in job.parties { result.accounts[at].respects(party.waivers, today) }

  // Nobody is shown as too late while they still have time.
  claim every at, party in job.parties {
    result.accounts[at].keeps_time(party, job.rules, job.completion(today), today)
  }

  completion = job.completion(today)
  paid = paid_amounts(job, today, payment => payment.status(today) is :cleared)
  accounts = List.filled_by(
    job.parties.size,
    at => Account(job.parties[at], paid[at], job.rules, completion, today),
  )
  exposure = exposure_by_work(accounts, job.work.size).sum()
  Standing { date: today, completion, accounts, exposure }
}
