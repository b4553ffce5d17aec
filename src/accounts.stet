// What one party could file for on a given day, piece by piece.

import time { Date }
import ./deadlines { Completion, Rules, has_passed }
import ./estimates { Estimate, estimate_of, is_right_estimate }
import ./job { Party, Work }
import ./money { Amount, Cents }
import ./payments { Paid }
import ./waivers { Debt, Waiver, waived_amounts }

pub data Account {
  name: Text,
  // The positions of the contractors above it, from the top down.
  above: List<Size>,
  // Oldest first.
  lines: List<Line>,
  // What its cleared payments leave over once all of those are paid, such as a deposit.
  surplus_cents: Cents,
  // The last day to file, if its clock has started.
  filing_deadline: Date?,
  // If it has a claim but hasn't given notice, the last day on which a notice would keep all of it.
  notice_due: Date?,
  // If its notices gave one that counts, whether that's open or not.
  estimate: Estimate?,
}

// What has become of a party's right to one piece of work.
pub data Line { work: Work, paid: Amount, waived: Amount, lapse: Lapse? }
  where waived <= work.amount - paid

pub type Lapse = missed_notice | expired

// What has been neither paid nor waived.
fn Line.rest(self) -> Amount { @work.amount - @paid - @waived }

pub fn Line.claimable(self) -> Amount {
  // Nothing but a payment, a waiver or a deadline takes a right away.
  claim result + @paid + @waived == @work.amount or @lapse is not none
  claim if @lapse is not none { result == 0 }

  if @lapse is none { @rest() } else { 0 }
}

// The most that the party could file for.
pub fn Account.claimable(self) -> Amount { @lines.sum(line => line.claimable()) }

// What it could also file for, by its estimate.
pub fn Account.open_estimate(self) -> Amount { @estimate?.open else 0 }

pub fn Account.worked(self) -> Amount { @lines.sum(line => line.work.amount) }
pub fn Account.paid(self) -> Amount { @lines.sum(line => line.paid) }
pub fn Account.waived(self) -> Amount { @lines.sum(line => line.waived) }

pub fn Account.lapsed(self, lapse: Lapse) -> Amount {
  @lines.sum(line => if line.lapse == lapse { line.rest() } else { 0 })
}

pub spec fn Account.is_too_late_on(self, day: Date) -> Bool {
  @filing_deadline is some(last_day) and day > last_day
}

// Nothing is shown as waived unless one of these waivers is in effect and reaches its date.
pub spec fn Account.respects(self, waivers: [Waiver], today: Date) -> Bool {
  every line in @lines {
    line.waived == 0 or any waiver in waivers { waiver.may_release(line.work.date, today) }
  }
}

// Work is shown as lapsed just when the time for its notice, or the time to file, has run out. The
// deadline that's shown is the last day of that time.
pub spec fn Account.keeps_time(
  self,
  party: Party,
  rules: Rules,
  completion: Completion?,
  today: Date,
) -> Bool {
  last = @lines.last() else return @filing_deadline is none
  first_work = @lines[0].work.date
  (every day: Date {
    @is_too_late_on(day)
      == rules.is_too_late_to_file(party.above.is_empty(), last.work.date, completion, day)
  })
    and every line in @lines {
      if missed_notice(party, rules, first_work, line.work.date, today) {
        line.lapse == :missed_notice
      } else if @is_too_late_on(today) {
        line.lapse == :expired
      } else {
        line.lapse is none
      }
    }
}

spec fn missed_notice(
  party: Party,
  rules: Rules,
  first_work: Date,
  worked: Date,
  today: Date,
) -> Bool {
  party.needs_notice
    and rules.is_too_late_for_notice(first_work, worked, today)
    and not (party.first_notice is some(given)
      and not rules.is_too_late_for_notice(first_work, worked, given))
}

pub fn Account.new(
  party: Party,
  paid: Paid,
  rules: Rules,
  completion: Completion?,
  cut_off: Date,
  today: Date,
) -> Account {
  claim result.name == party.name and result.above == party.above
  claim result.surplus_cents == paid.surplus_cents
  claim result.lines.size == party.work_through(today).size
  claim every at, line in result.lines {
    line.work == party.work_through(today)[at] and line.paid == paid.by_work[at]
  }

  claim result.respects(party.waivers, today)
  claim result.keeps_time(party, rules, completion, today)
  claim is_right_estimate(
    result.estimate, party, paid.surplus_cents, rules, completion, cut_off, today,
  )

  work = party.work_through(today)
  debts = List.filled_by(work.size, at => Debt {
    date: work[at].date,
    amount: work[at].amount - paid.by_work[at],
  })

  waived = waived_amounts(party.waivers, debts, today)
  filing_deadline = work.last()
      .map(last => rules.filing_deadline(party.is_direct(), last.date, completion))
    else none

  var lines = List<Line>(), notice_due: Date? = none
  for at, each in work {
    invariant every line in lines {
      if missed_notice(party, rules, work[0].date, line.work.date, today) {
        line.lapse == :missed_notice
      } else if has_passed(filing_deadline, today) {
        line.lapse == :expired
      } else {
        line.lapse is none
      }
    }

    notice_deadline = if party.needs_notice {
      rules.notice_deadline(work[0].date, each.date)
    } else {
      none
    }

    lapse = lapse_of(notice_deadline, party.first_notice, filing_deadline, today)
    line = Line { work: each, paid: paid.by_work[at], waived: waived[at], lapse }
    if notice_due is none and line.claimable() > 0 and not party.has_given_notice(today) {
      notice_due = notice_deadline
    }

    lines.push(line)
  }

  Account {
    name: party.name,
    above: party.above,
    lines,
    surplus_cents: paid.surplus_cents,
    filing_deadline,
    notice_due,
    estimate: estimate_of(party, paid.surplus_cents, rules, completion, cut_off, today),
  }
}

// Says why it's too late to file for a piece of work, if it is.
fn lapse_of(notice_deadline: Date?, noticed: Date?, filing_deadline: Date?, today: Date) -> Lapse? {
  // Nobody is too late while they still have time, or if they gave notice in time.
  claim (result == :missed_notice)
    == (notice_deadline is some(last_day)
      and today > last_day
      and not (noticed is some(given) and given <= last_day))
  claim if result is not some(:missed_notice) {
    (result == :expired) == (filing_deadline is some(last_day) and today > last_day)
  }

  // A party that hasn't given notice yet could still give it today.
  notice_day = if noticed is some(given) and given <= today { given } else { today }
  if has_passed(notice_deadline, notice_day) { return :missed_notice }
  if has_passed(filing_deadline, today) { :expired } else { none }
}
