// Checks that a job's records fit together, and builds the Job from them.

part of job

// Reads a job file. A misspelled field is refused, since skipping it could hide a claim.
pub fn Job.from_json(source: [u8]) -> Job { Job(json.decode_strict<Records>(source)) }

// Fails with a Problem if the records don't fit together.
pub fn Job.new(records: Records) -> Job {
  claim if succeeds { result.rules == records.rules }
  claim if succeeds { result.has_parties(records.parties) }
  claim if succeeds { result.has_work(records.history) }
  claim if succeeds { result.backs_what_is_included(records.history) }
  claim if succeeds { result.has_billed(records.history) }
  claim if succeeds { result.has_payments(records.history) }
  claim if succeeds { result.has_notices(records.history) }
  claim if succeeds { result.has_estimates(records.history) }
  claim if succeeds { result.has_completions(records.history) }
  claim if succeeds { result.has_only_waivers_from(records.history) }
  claim if succeeds { result.has_only_completions_from(records.history) }

  // A check that a party's earlier waivers have used up puts no further amount into effect.
  claim if succeeds {
    every party in result.parties { spends_each_payment_once(party.waivers) }
  }

  // Nothing else is counted against it.
  claim if succeeds {
    every party in result.parties {
      every waiver in party.waivers {
        waiver.earlier_cents == waiver.cents_stated_earlier(party.waivers)
      }
    }
  }

  var event_dates = records.history.flat_map(event => event.dates()).sorted()
  event_dates.dedup()

  last_dates = records.history.filter_map(event => event.dates().max())
  var job = Job { rules: records.rules, event_dates, last_dates }
  for at, hire in records.parties {
    invariant job.has_parties(records.parties[..at])

    job.add_party(hire) catch reason { fail Problem { place: :party(at), reason } }
  }

  job.add_independent_events(records.history)
  job.add_work(job.bills)
  for edit party in job.parties {
    party.payments.sort_by(payment => (payment.date, payment.id[..]))
  }

  job.add_dependent_events(records.history)
  job
}

fn Job.add_party(edit self, hire: Hire) {
  if hire.name == owner or @party_by_name.has(hire.name) { fail Reason.name_is_taken(hire.name) }

  var above = List<Size>()
  if hire.hired_by != owner {
    hirer = @party_by_name.get(hire.hired_by) else fail Reason.unknown_hirer(hire.hired_by)
    above = @parties[hirer].above + [hirer]
  }

  needs_notice = hire.needs_notice else (not above.is_empty())
  @party_by_name[hire.name] = @parties.size
  @parties.push(Party { name: hire.name, above, needs_notice })
}

fn Job.find_party(self, name: Str) -> Size {
  @party_by_name.get(name) else fail Reason.unknown_party(name)
}

// Adds the bills, the parties' notices, the payments and the completions, none of which refers to
// another event. The work comes later from the bills, once they can be put in order.
fn Job.add_independent_events(edit self, history: [Event]) {
  proved require @has_payments([])
    and @has_estimates([])
    and @payment_by_id.is_empty()
    and @bills.is_empty()
    and @has_only_completions_from(history)

  claim if succeeds { @has_payments(history) and @finds_payments_in(history) }
  claim if succeeds {
    @has_notices(history) and @has_only_completions_from(history)
  }

  claim if succeeds { @has_completions(history) and @has_bills(history) }
  claim if succeeds { @has_estimates(history) }

  for at, event in history {
    // The job so far matches the events so far.
    invariant @has_payments(history[..at])
    invariant @has_bills(history[..at])

    invariant @has_notices(history[..at])
    invariant @has_estimates(history[..at])

    @add_independent_event(at, event) catch reason { fail Problem { place: :event(at), reason } }
  }
}

fn Job.add_independent_event(edit self, at: Size, event: Event) {
  match event {
    :work(entry) | :delivery(entry) => @bills.push(@bill(at, entry))
    :notice(notice) => {
      edit party = @parties[@find_party(notice.party)]
      if notice.date <= (party.first_notice else notice.date) { party.first_notice = notice.date }
      if notice.estimate is some(amount) { party.estimates.push((notice.date, amount)) }
    }
    :payment(entry) => @add_payment(entry)
    :completion(milestone) => @completions.push(milestone.date)
    :completion_notice(_) | :conditional_waiver(_) | :unconditional_waiver(_) => {}
  }
}

// Adds the waivers and the notices of completion. They refer to other events, which may come later
// in the history, so they're added last.
fn Job.add_dependent_events(edit self, history: [Event]) {
  proved require @finds_payments_in(history)
    and @has_only_waivers_from(history)
    and @has_only_completions_from(history)

  claim @has_only_waivers_from(history) and @has_only_completions_from(history)
  claim if succeeds {
    every party in @parties {
      every waiver in party.waivers {
        waiver.earlier_cents == waiver.cents_stated_earlier(party.waivers)
      }
    }
  }

  // What each party has signed.
  var signings = List<List<Signing>>.filled(@parties.size, [])
  for at, event in history {
    invariant @has_only_signings_from(signings, history)

    @add_dependent_event(event, edit signings) catch reason {
      fail Problem { place: :event(at), reason }
    }
  }

  for at, edit party in @parties { party.waivers = waivers_from(signings[at]) }
}

fn Job.add_dependent_event(edit self, event: Event, edit signings: List<List<Signing>>) {
  match event {
    :completion_notice(notice) => {
      if @completions.all(date => date > notice.date) { fail Reason.notice_before_completion }
      @completion_notices.push(notice.date)
    }
    :conditional_waiver(entry) => @add_signing(entry, @condition(entry), edit signings)
    :unconditional_waiver(entry) => {
      if entry.payment is not none { fail Reason.unconditional_waiver_has_payment }
      if entry.amount is not none { fail Reason.unconditional_waiver_has_amount }
      @add_signing(entry, :unconditional, edit signings)
    }
    :work(_) | :delivery(_) | :notice(_) | :payment(_) | :completion(_) => {}
  }
}

fn Job.add_signing(
  self,
  entry: WaiverEntry,
  condition: Condition,
  edit signings: List<List<Signing>>,
) {
  signings[@find_party(entry.party)].push(Signing {
    signed: entry.date,
    through: entry.through,
    except: entry.except,
    amount: entry.amount,
    condition,
    final: entry.final,
  })
}

// The payment has to reach the signer, as its payee or as a contractor between payer and payee.
// Otherwise a mistyped id could release a party that was never paid.
fn Job.condition(self, entry: WaiverEntry) -> Condition {
  id = entry.payment else return :on_future_payment
  (payee, payment) = @payment_by_id.get(id) else fail Reason.unknown_payment(id)

  signer = @find_party(entry.party)
  if signer != payee and not @parties[payee].above[payment.payer_level..].has(signer) {
    fail Reason.payment_is_for_another_party(id)
  }

  :on_payment(payment)
}

fn Job.add_payment(edit self, entry: PaymentEntry) {
  if @payment_by_id.has(entry.id) { fail Reason.payment_id_is_taken(entry.id) }
  if not entry.dates().is_sorted() { fail Reason.payment_dates_out_of_order }

  payee = @find_party(entry.to)
  payment = Payment {
    id: entry.id,
    date: entry.date,
    amount: entry.amount,
    payer_level: @payer_level(entry.from, @parties[payee]),
    cleared: entry.cleared,
    bounced: entry.bounced,
  }

  @payment_by_id[entry.id] = (payee, payment)
  @parties[payee].payments.push(payment)
}

fn Job.payer_level(self, payer: Name?, payee: Party) -> Size {
  name = payer else return payee.level() - 1
  if name == owner { return owner_level }

  contractor = @find_party(name)
  if not payee.above.has(contractor) { fail Reason.payer_is_not_above(name) }
  @parties[contractor].level()
}

fn Job.bill(self, at: Size, entry: WorkEntry) -> Bill {
  party = @find_party(entry.party)
  if entry.includes is none and @parties.any(other => other.above.last() == party) {
    fail Reason.includes_is_missing(entry.party)
  }

  includes = entry.includes else 0
  if includes > entry.amount { fail Reason.includes_exceeds_amount }
  Bill { at, party, date: entry.date, own: entry.amount - includes, includes }
}

// Gives each piece of work to the party that did it, and to every contractor above that party.
fn Job.add_work(edit self, take bills: List<Bill>) {
  proved require @work.is_empty()

  claim @parties.size == (old @parties).size
  claim every at, party in @parties { party == Party { ..(old @parties)[at], work: party.work } }

  claim if succeeds {
    @work.sum(work => work.amount) == (old bills).sum(bill => bill.own)
  }

  claim if succeeds {
    every bill in old bills {
      any work in @work {
        work.party == bill.party and work.date == bill.date and work.amount == bill.own
      }
    }
  }

  claim if succeeds {
    every at, _ in @parties { included_by(at, old bills) <= @work_below(at) }
  }

  // On one day, a supplier's work comes before its contractor's, whose bill may include it. The
  // rest of the key keeps the order of the history from mattering.
  bills.sort_by(bill => (bill.date, -@parties[bill.party].level(), bill.party, bill.own))

  // For each party, the work of those below it that its bills haven't included yet.
  var unbilled = List<Usd>.filled(@parties.size, 0), total = Usd(0)
  for id, bill in bills {
    invariant @work.size == id and every at, work in @work {
      work.date == bills[at].date and work.party == bills[at].party and work.amount == bills[at].own
    }

    invariant @work.sum(work => work.amount) == bills[..id].sum(bill => bill.own)
    invariant unbilled.size == @parties.size and every at, left in unbilled {
      0 <= left and left + included_by(at, bills[..id]) == @work_below(at)
    }

    total = total.checked_add(bill.own)
      else fail Problem { place: :event(bill.at), reason: :too_much_work }

    excess = bill.includes - unbilled[bill.party]
    if excess > 0 {
      fail Problem { place: :event(bill.at), reason: :includes_unrecorded_work(excess) }
    }

    @push_work(Work { id, party: bill.party, date: bill.date, amount: bill.own })
    unbilled[bill.party] -= bill.includes
    spec before = unbilled
    above = @parties[bill.party].above
    for done, contractor in above {
      invariant unbilled.size == before.size and every at, left in unbilled {
        left == before[at] + if above[..done].has(at) { bill.own } else { 0 }
      }

      unbilled[contractor] += bill.own
    }
  }
}

fn Job.push_work(edit self, work: Work) {
  proved require work.id == @work.size and every earlier in @work { earlier.date <= work.date }

  claim @work == old @work + [work]
  claim @parties.size == (old @parties).size
  claim every at, party in @parties { party == Party { ..(old @parties)[at], work: party.work } }

  earners = @parties[work.party].above + [work.party]
  prove every i in 0..earners.size {
    every j in 0..i { earners[j] < earners[i] }
  }

  for done, earner in earners {
    invariant every at, party in @parties {
      party == Party { ..(old @parties)[at], work: party.work }
    }

    invariant every at, party in @parties {
      party.work
        == if earners[..done].has(at) {
          (old @parties)[at].work + [work]
        } else {
          (old @parties)[at].work
        }
    }

    @parties[earner].work.push(work)
  }

  @work.push(work)
}
