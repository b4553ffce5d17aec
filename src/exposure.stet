// Adds up the parties' claims without counting any work twice.

import ./accounts { Account }
import ./money { Amount }

// Returns how much of each piece of work the property is exposed to, by the work's id. Paying the
// largest claim on a piece settles the others, since what goes to a supplier counts for the
// contractors above it.
pub fn exposure_by_work(accounts: [Account], work_count: Size) -> List<Amount> {
  claim result.size == work_count

  // No claim is left out.
  claim every account in accounts {
    every line in account.lines {
      line.work.id < work_count and line.claimable() <= result[line.work.id]
    }
  }

  // A piece of work counts for just one party's claim on it.
  claim every id, amount in result { amount == 0 or is_claimed(accounts, id, amount) }

  var largest = List<Amount>.filled(work_count, 0)
  for account in accounts {
    for line in account.lines {
      largest[line.work.id] = max(largest[line.work.id], line.claimable())
    }
  }

  largest
}

spec fn is_claimed(accounts: [Account], id: Int, amount: Amount) -> Bool {
  any account in accounts {
    any line in account.lines { line.work.id == id and line.claimable() == amount }
  }
}
