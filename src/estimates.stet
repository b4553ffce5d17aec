// What a party could file for by its own estimate, beyond the work that's entered.

import time { Date }
import ./deadlines { Completion, Rules, has_passed }
import ./job { Party }
import ./money { Amount, Cents, Usd, in_cents, left_after }
import ./waivers { Waiver }

pub data Estimate {
  // The figure on its notice.
  amount: Amount,
  // How much of that it could still file for, on top of its claim.
  open: Amount,
  // The day that an ordinary waiver has to cover to close it.
  cut_off: Date,
  // The last day to file for it, once the job is finished.
  deadline: Date?,
}

// Returns none unless the party has an estimate that counts. `surplus_cents` is what it has been
// paid beyond its work.
pub fn estimate_of(
  party: Party,
  surplus_cents: Cents,
  rules: Rules,
  completion: Completion?,
  cut_off: Date,
  today: Date,
) -> Estimate? {
  claim is_right_estimate(result, party, surplus_cents, rules, completion, cut_off, today)

  (given, amount) = try party.estimate(today)
  deadline =
    completion.map(done => rules.filing_deadline(party.is_direct(), done.date, done)) else none
  if has_passed(deadline, today) { return Estimate { amount, open: 0, cut_off, deadline } }

  worked = party.work_through(today).sum(work => work.amount)
  var open = left_after(amount, in_cents(worked) + surplus_cents)
  for waiver in party.waivers {
    if waiver.is_in_effect(today) and (waiver.covers(cut_off) or waiver.is_final_for(given)) {
      open = min(open, waiver.except)
    }
  }

  Estimate { amount, open, cut_off, deadline }
}

pub spec fn is_right_estimate(
  found: Estimate?,
  party: Party,
  surplus_cents: Cents,
  rules: Rules,
  completion: Completion?,
  cut_off: Date,
  today: Date,
) -> Bool {
  estimate = found else return party.estimate(today) is none
  (given, amount) = party.estimate(today) else return false
  estimate.amount == amount
    and estimate.cut_off == cut_off
    and estimate.keeps_time(rules, completion)
    and estimate.is_rightly_open(party, given, surplus_cents, today)
}

pub spec fn Estimate.is_too_late_on(self, day: Date) -> Bool {
  @deadline is some(last_day) and day > last_day
}

// Its time runs out just when it would for work on the day of completion, and never without one.
spec fn Estimate.keeps_time(self, rules: Rules, completion: Completion?) -> Bool {
  every day: Date {
    @is_too_late_on(day)
      == (completion is some(done) and rules.is_too_late_to_file(false, done.date, completion, day))
  }
}

// Nothing closes it but work, money beyond the work, its deadline, or one of the party's own
// waivers that limits it. Each of those does.
spec fn Estimate.is_rightly_open(
  self,
  party: Party,
  given: Date,
  surplus_cents: Cents,
  today: Date,
) -> Bool {
  if @is_too_late_on(today) { return @open == 0 }

  rest =
    max(@amount - party.work_through(today).sum(work => work.amount) - Usd.units(surplus_cents), 0)
  @open <= rest
    and (every waiver in party.waivers {
      if @is_limited_by(waiver, given, today) { @open <= waiver.except }
    })
    and (@open == rest or any waiver in party.waivers {
      @is_limited_by(waiver, given, today) and @open == waiver.except
    })
}

// The waiver is in effect. It reaches the cut-off, or is final and no older than the estimate.
spec fn Estimate.is_limited_by(self, waiver: Waiver, given: Date, today: Date) -> Bool {
  waiver.may_release(@cut_off, today)
    or (waiver.final and waiver.binds(today) and waiver.signed >= given)
}
