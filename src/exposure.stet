// Adds up the parties' claims without counting any work twice.

import ./accounts { Account, Line }
import ./job { is_in_order }
import ./money { Amount, Cents, in_cents }

// The most that liens by these parties could come to.
pub fn total_exposure(accounts: [Account], work_count: Size) -> Amount {
  // Each piece of work counts once, at the largest claim on it.
  claim result == range_list(0, work_count).sum(id => largest_claim(accounts, id))

  // Counting it once hides nobody's claim.
  claim every account in accounts {
    if is_in_order(account.lines.map(line => line.work)) {
      account.lines.sum(line => line.claimable()) <= result
    }
  }

  largest = exposure_by_work(accounts, work_count)
  prove every id, amount in largest { amount == largest_claim(accounts, id) }
  prove every account in accounts {
    if is_in_order(account.lines.map(line => line.work)) {
      account.lines.sum(line => line.claimable()) <= largest.sum()
    }
  } by {
    fits_under(account.lines, largest)
  }

  largest.sum()
}

pub spec fn largest_claim(accounts: [Account], id: Int) -> Amount {
  claim every account in accounts {
    every line in account.lines {
      if line.work.id == id { line.claimable() <= result }
    }
  }

  claim result == 0 or is_claimed(accounts, id, result)

  last = accounts.last() else return 0
  on_it = last.lines.filter(line => line.work.id == id).map(line => line.claimable()).max() else 0
  max(on_it, largest_claim(accounts[..accounts.size - 1], id))
}

proof fn fits_under(lines: [Line], largest: [Amount]) {
  require is_in_order(lines.map(line => line.work))
  require every line in lines {
    line.work.id < largest.size and line.claimable() <= largest[line.work.id]
  }

  claim lines.sum(line => line.claimable()) <= largest.sum()

  if lines.last() is some(last) { fits_under(lines[..lines.size - 1], largest[..last.work.id]) }
}

// Returns how much of each piece of work the property is exposed to, by the work's id. Paying the
// largest claim on a piece settles the others, since what goes to a supplier counts for the
// contractors above it.
fn exposure_by_work(accounts: [Account], work_count: Size) -> List<Amount> {
  claim result.size == work_count

  // No claim is left out.
  claim every account in accounts {
    every line in account.lines {
      line.work.id < work_count and line.claimable() <= result[line.work.id]
    }
  }

  // A piece of work counts for just one party's claim on it.
  claim every id, amount in result { amount == 0 or is_claimed(accounts, id, amount) }

  var largest = List<Amount>.filled(work_count, 0)
  for account in accounts {
    for line in account.lines {
      largest[line.work.id] = max(largest[line.work.id], line.claimable())
    }
  }

  largest
}

spec fn is_claimed(accounts: [Account], id: Int, amount: Amount) -> Bool {
  any account in accounts {
    any line in account.lines { line.work.id == id and line.claimable() == amount }
  }
}

// For each party, what it and those below it could file for, with each piece of work counted once.
pub fn exposure_by_branch(accounts: [Account], work_count: Size) -> List<Amount> {
  var largest = List<Amount>.filled(work_count, 0)
  var exposures = List<Amount>.filled(accounts.size, 0)

  // In reverse, the only claims on a party's work that come before its own are from below it.
  for at, account in reverse accounts {
    for line in account.lines {
      largest[line.work.id] = max(largest[line.work.id], line.claimable())
      exposures[at] += largest[line.work.id]
    }
  }

  exposures
}

// For each party, adds up the open estimates of those below it. An estimate includes the work below
// its party, so a party counts for the larger of its own and the sum for those it hired.
pub fn sum_estimates_below(accounts: [Account]) -> List<Cents> {
  proved require every at, account in accounts {
    every hirer in account.above { hirer < at }
  }

  claim are_sums_below(result, accounts)

  var sums = List<Cents>.filled(accounts.size, 0)

  // In reverse, each party comes after everyone it hired.
  for at, account in reverse accounts {
    invariant sums.size == accounts.size
      and every hirer, sum in sums { sum == sum_for_hired(hirer, accounts[at..], sums[at..]) }

    hirer = account.above.last() else continue
    sums[hirer] += max(in_cents(account.open_estimate()), sums[at])
  }

  sums
}

pub spec fn are_sums_below(sums: [Cents], accounts: [Account]) -> Bool {
  sums.size == accounts.size
    and every hirer, sum in sums { sum == sum_for_hired(hirer, accounts, sums) }
}

spec fn sum_for_hired(hirer: Int, accounts: [Account], sums: [Cents]) -> Int {
  if accounts.is_empty() or sums.is_empty() { return 0 }
  first = if accounts[0].above.last() == hirer {
    max(accounts[0].open_estimate().units, sums[0])
  } else {
    0
  }

  first + sum_for_hired(hirer, accounts[1..], sums[1..])
}
