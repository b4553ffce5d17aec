// Which waivers the homeowner should collect.

import time { Date }
import ./accounts { Account, Line }
import ./job { Job }
import ./money { Amount }
import ./standing { Standing }
import ./waivers { Waiver }

pub data Request { party: Text, kind: Kind, through: Date, amount: Amount }

pub type Kind =
  | unconditional   // For work that has been paid for.
  | conditional     // For a claim, in exchange for paying it.
  | already_signed  // For a claim whose conditional waiver is waiting for its payment to clear.

// In the order of the job's parties.
pub fn waivers_to_collect(job: Job, today: Date) -> List<Request> {
  var requests = List<Request>()
  for at, account in Standing(job, today).accounts {
    waivers = job.parties[at].waivers
    if request_for_paid_work(account, waivers, today) is some(request) { requests.push(request) }
    if request_for_claim(account, waivers, today) is some(request) { requests.push(request) }
  }

  requests
}

fn request_for_claim(account: Account, waivers: [Waiver], today: Date) -> Request? {
  // Everyone who could still file is listed, for their whole claim and all of their work.
  claim (result is not none) == (account.claimable() > 0)
  claim if result is some(request) {
    request.kind is not :unconditional
      and request.amount == account.claimable()
      and every line in account.lines { line.work.date <= request.through }
  }

  amount = account.claimable()
  if amount == 0 { return none }

  through = account.lines.map(line => line.work.date).max() else panic("a claim is for some work")
  is_signed = waivers.any(
    waiver => waiver.is_waiting(today) and waiver.except == 0 and waiver.covers(through)
  )
  kind: Kind = if is_signed { :already_signed } else { :conditional }
  Request { party: account.name, kind, through, amount }
}

// A payment shrinks a right by itself, but a waiver is the homeowner's proof of it.
fn request_for_paid_work(account: Account, waivers: [Waiver], today: Date) -> Request? {
  // Nobody is asked to give up work that they haven't been paid for.
  claim if result is some(request) {
    every line in account.lines {
      if line.work.date <= request.through { line.paid == line.work.amount }
    }
  }

  unpaid_dates =
    account.lines.filter(line => line.paid < line.work.amount).map(line => line.work.date)
  first_unpaid = unpaid_dates.min()
  proofs = waivers.filter(waiver => is_proof(waiver, first_unpaid, today))
  unproven = account.lines.filter(
    line => is_before(line.work.date, first_unpaid) and needs_proof(line, proofs)
  )
  through = (try unproven.last()).work.date
  Request {
    party: account.name,
    kind: :unconditional,
    through,
    amount: unproven.sum(line => line.paid),
  }
}

// A waiver that excepts some retention will do only until that has been paid too. Unpaid work that
// it doesn't cover is no part of that retention.
fn is_proof(waiver: Waiver, first_unpaid: Date?, today: Date) -> Bool {
  waiver.is_in_effect(today)
    and (waiver.except == 0 or (first_unpaid is some(date) and waiver.covers(date)))
}

fn is_before(date: Date, limit: Date?) -> Bool { date < (limit else return true) }

fn needs_proof(line: Line, proofs: [Waiver]) -> Bool {
  line.paid > 0 and line.lapse is none and not proofs.any(waiver => waiver.covers(line.work.date))
}
