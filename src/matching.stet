// What it means for a job to match its records. `Job.new` claims all of these.

part of job

// Each party is under the one that hired it, and has to give notice if its record says so.
spec fn Job.has_parties(self, hires: [Hire]) -> Bool {
  @parties.size == hires.size and every at, hire in hires {
    party = @parties[at]
    party.name == hire.name
      and party.needs_notice == (hire.needs_notice else (hire.hired_by != owner))
      and if party.above.last() is some(hirer) {
        @parties[hirer].name == hire.hired_by
      } else {
        hire.hired_by == owner
      }
  }
}

// Each entry is there, under whoever did it, less what its bill passes on, and the totals agree.
spec fn Job.has_work(self, history: [Event]) -> Bool {
  @work.sum(work => work.amount) == history.sum(event => own_amount(event))
    and every event in history {
      if work_entry(event) is some(entry) {
        any work in @work {
          @parties[work.party].name == entry.party
            and work.date == entry.date
            and work.amount == own_amount(event)
        }
      }
    }
}

// A party's bills pass on no more than those below it have done, so no work vanishes that way.
spec fn Job.backs_what_is_included(self, history: [Event]) -> Bool {
  every at, party in @parties {
    history.sum(event => included_amount(event, party.name)) <= @work_below(at)
  }
}

// By any day, a party has billed the amounts of its own entries up to that day.
spec fn Job.has_billed(self, history: [Event]) -> Bool {
  every at, party in @parties {
    every day: Date {
      billed_by(at, day, @bills) == history.sum(event => billed_amount(event, party.name, day))
    }
  }
}

spec fn billed_by(party: Int, day: Date, bills: [Bill]) -> Usd {
  bills.sum(bill => if bill.party == party and bill.date <= day {
    bill.own + bill.includes
  } else {
    0
  })
}

spec fn billed_amount(event: Event, party: Str, day: Date) -> Usd {
  entry = work_entry(event) else return 0
  if entry.party == party and entry.date <= day { entry.amount } else { 0 }
}

spec fn Job.work_below(self, contractor: Int) -> Usd {
  @work.sum(work => if @parties.get(work.party) is some(party) and party.above.has(contractor) {
    work.amount
  } else {
    0
  })
}

spec fn work_entry(event: Event) -> WorkEntry? {
  match event {
    :work(entry) | :delivery(entry) => entry
    else => none
  }
}

spec fn own_amount(event: Event) -> Usd {
  entry = work_entry(event) else return 0
  entry.amount - (entry.includes else 0)
}

spec fn included_amount(event: Event, party: Str) -> Usd {
  if work_entry(event) is some(entry) and entry.party == party { entry.includes else 0 } else { 0 }
}

// Each waiver was signed by that party, on those terms, and waits for the payment that it names.
spec fn Job.has_only_waivers_from(self, history: [Event]) -> Bool {
  every party in @parties {
    every waiver in party.waivers {
      any event in history { is_waiver(event, party.name, waiver, history) }
    }
  }
}

spec fn is_waiver(event: Event, signer: Str, waiver: Waiver, history: [Event]) -> Bool {
  match event {
    :unconditional_waiver(entry) => has_terms(entry, signer, waiver)
      and waiver.condition is :unconditional
      and waiver.amount is none
    :conditional_waiver(entry) => has_terms(entry, signer, waiver) and match waiver.condition {
      :unconditional => false
      :on_future_payment => entry.payment is none
      :on_payment(payment) => entry.payment == payment.id
        and any other in history { is_payment(other, payment) }
    }
    else => false
  }
}

spec fn has_terms(entry: WaiverEntry, signer: Str, waiver: Waiver) -> Bool {
  entry.party == signer
    and entry.date == waiver.signed
    and entry.through == waiver.through
    and entry.except == waiver.except
    and entry.amount == waiver.amount
    and entry.final == waiver.final
}

// Each party has the payments that were made to it, and no others.
spec fn Job.has_payments(self, history: [Event]) -> Bool {
  every party in @parties {
    party.payments.size == history.count(event => pays(event, party.name))
      and (every event in history {
        if pays(event, party.name) {
          any payment in party.payments { is_payment(event, payment) }
        }
      })
      and every payment in party.payments {
        any event in history { pays(event, party.name) and is_payment(event, payment) }
      }
  }
}

spec fn pays(event: Event, payee: Str) -> Bool { event is :payment(entry) and entry.to == payee }

spec fn is_payment(event: Event, payment: Payment) -> Bool {
  event is :payment(entry)
    and entry.id == payment.id
    and entry.date == payment.date
    and entry.amount == payment.amount
    and entry.cleared == payment.cleared
    and entry.bounced == payment.bounced
}

// No notice is overlooked.
spec fn Job.has_notices(self, history: [Event]) -> Bool {
  every party in @parties {
    every event in history {
      if event is :notice(entry) and entry.party == party.name {
        party.first_notice is some(first) and first <= entry.date
      }
    }
  }
}

// Each party has the estimates that its notices gave, and no others.
spec fn Job.has_estimates(self, history: [Event]) -> Bool {
  every party in @parties {
    party.estimates == history.filter_map(event => estimate_in(event, party.name))
  }
}

spec fn estimate_in(event: Event, party: Str) -> (Date, Amount)? {
  if event is :notice(entry) and entry.party == party {
    (entry.date, try entry.estimate)
  } else {
    none
  }
}

// No completion is overlooked, which would leave a clock running from an earlier one.
spec fn Job.has_completions(self, history: [Event]) -> Bool {
  every event in history {
    if event is :completion(entry) { @completions.has(entry.date) }
  }
}

// No clock starts from a day that isn't in the history.
spec fn Job.has_only_completions_from(self, history: [Event]) -> Bool {
  (every date in @completions {
    any event in history { event is :completion(entry) and entry.date == date }
  })
    and every date in @completion_notices {
      any event in history { event is :completion_notice(entry) and entry.date == date }
    }
}

// The rest are only for the proof.
spec fn Job.finds_payments_in(self, history: [Event]) -> Bool {
  every id, found in @payment_by_id {
    found.1.id == id and any event in history { is_payment(event, found.1) }
  }
}

spec fn Job.has_only_signings_from(self, signings: [List<Signing>], history: [Event]) -> Bool {
  signings.size == @parties.size and every at, party in @parties {
    every signing in signings[at] {
      any event in history { is_waiver(event, party.name, signing.waiver(0), history) }
    }
  }
}

spec fn included_by(party: Int, bills: [Bill]) -> Usd {
  bills.sum(bill => if bill.party == party { bill.includes } else { 0 })
}

spec fn Job.has_bills(self, history: [Event]) -> Bool {
  @bills.sum(bill => bill.own) == history.sum(event => own_amount(event))
    and (every at, party in @parties {
      included_by(at, @bills) == history.sum(event => included_amount(event, party.name))
    })
    and (every at, party in @parties {
      every day: Date {
        billed_by(at, day, @bills) == history.sum(event => billed_amount(event, party.name, day))
      }
    })
    and every event in history {
      if work_entry(event) is some(entry) {
        any bill in @bills {
          @party_by_name.get(entry.party) == bill.party
            and bill.date == entry.date
            and bill.own == own_amount(event)
        }
      }
    }
}
