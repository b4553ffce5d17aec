// Which waivers the homeowner should collect.

import time { Date }
import ./accounts { Account, Line }
import ./job { Job }
import ./money { Amount }
import ./standing { Standing }
import ./waivers { Waiver }

pub data Request { party: Text, kind: Kind, through: Date, amount: Amount }

pub type Kind =
  | unconditional   // For work that has been paid for.
  | conditional     // For a claim, in exchange for paying it.
  | already_signed  // For a claim whose conditional waiver is waiting for its payment to clear.
  | estimate        // To close an estimate, of which `amount` is open.

// In the order of the job's parties.
pub fn waivers_to_collect(job: Job, today: Date) -> List<Request> {
  spec accounts = Standing(job, today).accounts

  // Everyone who could still file is listed, for its claim and for its estimate.
  claim every account in accounts { is_listed_if_open(account, result) }

  claim every request in result {
    any at, party in job.parties {
      request.party == party.name and request.is_right(accounts[at], party.waivers, today)
    }
  }

  var requests = List<Request>()
  for at, account in Standing(job, today).accounts {
    invariant every earlier in accounts[..at] { is_listed_if_open(earlier, requests) }

    waivers = job.parties[at].waivers
    if request_for_paid_work(account, waivers, today) is some(request) { requests.push(request) }
    if request_for_claim(account, waivers, today) is some(request) { requests.push(request) }
    if request_for_estimate(account) is some(request) { requests.push(request) }
  }

  requests
}

spec fn is_listed_if_open(account: Account, requests: [Request]) -> Bool {
  ((every line in account.lines { line.claimable() == 0 }) or any request in requests {
    request.party == account.name and request.kind is :conditional | :already_signed
  })
    and (account.open_estimate() == 0
      or any request in requests { request.party == account.name and request.kind is :estimate })
}

spec fn Request.is_right(self, account: Account, waivers: [Waiver], today: Date) -> Bool {
  // Nobody is asked to give up work that they haven't been paid for.
  if @kind is :unconditional {
    return every line in account.lines {
      if line.work.date <= @through { line.paid == line.work.amount }
    }
  }

  if @kind is :estimate {
    return account.estimate is some(estimate)
      and @through == estimate.cut_off
      and @amount == estimate.open > 0
  }

  // A claim is listed whole. It's called already signed just when clearing a payment would end it.
  is_signed = any waiver in waivers {
    every line in account.lines { waiver.will_release(line.work.date, today) }
  }

  @amount == account.lines.sum(line => line.claimable())
    and (every line in account.lines { line.work.date <= @through })
    and (@kind is :already_signed) == is_signed
}

fn request_for_claim(account: Account, waivers: [Waiver], today: Date) -> Request? {
  claim (result is not none) == any line in account.lines { line.claimable() > 0 }
  claim if result is some(request) {
    request.party == account.name
      and request.kind is :conditional | :already_signed
      and request.is_right(account, waivers, today)
  }

  amount = account.claimable()
  if amount == 0 { return none }

  through = account.lines.map(line => line.work.date).max() else panic("a claim is for some work")
  is_signed = waivers.any(
    waiver => waiver.is_waiting(today) and waiver.except == 0 and waiver.covers(through)
  )
  kind: Kind = if is_signed { :already_signed } else { :conditional }
  Request { party: account.name, kind, through, amount }
}

fn request_for_estimate(account: Account) -> Request? {
  estimate = try account.estimate
  if estimate.open == 0 { return none }
  Request { party: account.name, kind: :estimate, through: estimate.cut_off, amount: estimate.open }
}

// A payment shrinks a right by itself, but a waiver is the homeowner's proof of it.
fn request_for_paid_work(account: Account, waivers: [Waiver], today: Date) -> Request? {
  claim if result is some(request) {
    request.party == account.name
      and request.kind is :unconditional
      and request.is_right(account, waivers, today)
  }

  unpaid_dates =
    account.lines.filter(line => line.paid < line.work.amount).map(line => line.work.date)
  first_unpaid = unpaid_dates.min()
  proofs = waivers.filter(waiver => is_proof(waiver, first_unpaid, today))
  unproven = account.lines.filter(
    line => is_before(line.work.date, first_unpaid) and needs_proof(line, proofs)
  )
  through = (try unproven.last()).work.date
  Request {
    party: account.name,
    kind: :unconditional,
    through,
    amount: unproven.sum(line => line.paid),
  }
}

// A waiver that excepts some retention will do only until that has been paid too. Unpaid work that
// it doesn't cover is no part of that retention.
fn is_proof(waiver: Waiver, first_unpaid: Date?, today: Date) -> Bool {
  waiver.is_in_effect(today)
    and (waiver.except == 0 or (first_unpaid is some(date) and waiver.covers(date)))
}

fn is_before(date: Date, limit: Date?) -> Bool { date < (limit else return true) }

fn needs_proof(line: Line, proofs: [Waiver]) -> Bool {
  line.paid > 0 and line.lapse is none and not proofs.any(waiver => waiver.covers(line.work.date))
}
