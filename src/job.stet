// A job whose records have been checked, and sorted out by party.

part matching, supposing

import json
import time { Date }
import ./deadlines { Completion, Rules }
import ./money { Amount, Usd }
import ./payments { Payment }
import ./problems { Problem, Reason }
import ./records { Event, Hire, Name, PaymentEntry, Records, WaiverEntry, WorkEntry, owner }
import ./waivers { Condition, Waiver, spends_each_payment_once, with_earlier_cents }

pub type Job {
  pub readonly rules: Rules,
  // Each party comes after the one that hired it.
  pub readonly parties: List<Party> = [],
  // Oldest first.
  pub readonly work: List<Work> = [],
  // The days on which anything happened, in order.
  pub readonly event_dates: List<Date>,
  // For each entry of the history, the last day on which it can change a claim.
  last_dates: List<Date>,
  bills: List<Bill> = [],
  party_by_name: Map<Text, Size> = Map(),
  // Each payment, with the position of its payee.
  payment_by_id: Map<Text, (Size, Payment)> = Map(),
  completions: List<Date> = [],
  completion_notices: List<Date> = [],
}
  // No two parties have the same name.
  claim every at, party in @parties { @party_by_name.get(party.name) == at }
  claim every name, at in @party_by_name { at < @parties.size and @parties[at].name == name }
  // Whoever is above a party's contractor is above the party too.
  claim every at, party in @parties {
    every depth, contractor in party.above {
      contractor < at and @parties[contractor].above == party.above[..depth]
    }
  }
  claim every id, work in @work { work.id == id and work.party < @parties.size }
  claim is_in_order(@work) and every party in @parties { is_in_order(party.work) }
  // A party can claim for its own work and that of everyone below it, and for nothing else.
  claim every at, party in @parties {
    every work in @work {
      if is_within(@parties, work.party, at) { party.work.has(work) }
    }
  }
  claim every at, party in @parties {
    every work in party.work {
      @work.get(work.id) == work and is_within(@parties, work.party, at)
    }
  }

pub data Party {
  name: Text,
  // The positions of the contractors above it, from the one that the owner hired down to its hirer.
  above: List<Size>,
  needs_notice: Bool,
  first_notice: Date? = none,
  // Each estimate that its notices gave, with the day of the notice.
  estimates: List<(Date, Amount)> = [],
  // All that it could claim for, oldest first: its own work, and that of everyone below it.
  work: List<Work> = [],
  // The payments to it, oldest first.
  payments: List<Payment> = [],
  waivers: List<Waiver> = [],
}

// One party's own labor, materials and markup. `id` is its position in the job's work, and `party`
// is the position of whoever did it.
pub data Work { id: Size, party: Size, date: Date, amount: Amount }

// The entries that a day's figures don't fully count yet, and the latest date in any of them.
pub data LaterEntries { count: Size, latest: Date }

// A work entry, with its position in the history and its party's position in the job.
data Bill { at: Size, party: Size, date: Date, own: Amount, includes: Amount }

// Whether `party` is the contractor itself, or is below it.
pub spec fn is_within(parties: [Party], party: Int, contractor: Size) -> Bool {
  party == contractor or (parties.get(party) is some(found) and found.above.has(contractor))
}

pub spec fn is_in_order(work: [Work]) -> Bool {
  every later in 0..work.size {
    every earlier in 0..later {
      work[earlier].id < work[later].id and work[earlier].date <= work[later].date
    }
  }
}

pub fn Party.is_direct(self) -> Bool { @above.is_empty() }

// Counts down the chain of hiring from the owner, whose level is 0.
pub fn Party.level(self) -> Size { @above.size + 1 }

pub fn Party.has_given_notice(self, today: Date) -> Bool {
  @first_notice is some(given) and given <= today
}

// The latest estimate so far, or the largest of that day, with the day that it was given. A party
// that the owner hired has none.
pub fn Party.estimate(self, today: Date) -> (Date, Amount)? {
  claim (result is not none)
    == (not @above.is_empty() and any each in @estimates { each.0 <= today })
  claim if result is some(chosen) {
    @estimates.has(chosen) and chosen.0 <= today and every other in @estimates {
      other.0 > today or other.0 < chosen.0 or (other.0 == chosen.0 and other.1 <= chosen.1)
    }
  }

  if @is_direct() { return none }
  @estimates.filter(((given, _)) => given <= today).max()
}

pub fn Party.work_through(self, today: Date) -> [Work] {
  claim if is_in_order(@work) { result == @work.filter(work => work.date <= today) }

  @work[..@work.partition_point(work => work.date <= today)]
}

// Reads a job file. A misspelled field is refused, since skipping it could hide a claim.
pub fn Job.from_json(source: [u8]) -> Job { Job(json.decode_strict<Records>(source)) }

// Fails with a Problem if the records don't fit together.
pub fn Job.new(records: Records) -> Job {
  claim if succeeds { result.rules == records.rules }
  claim if succeeds { result.has_parties(records.parties) }
  claim if succeeds { result.has_work(records.history) }
  claim if succeeds { result.backs_what_is_included(records.history) }
  claim if succeeds { result.has_billed(records.history) }
  claim if succeeds { result.has_payments(records.history) }
  claim if succeeds { result.has_notices(records.history) }
  claim if succeeds { result.has_estimates(records.history) }
  claim if succeeds { result.has_completions(records.history) }
  claim if succeeds { result.has_only_waivers_from(records.history) }
  claim if succeeds { result.has_only_completions_from(records.history) }

  // A check that a party's earlier waivers have used up puts no further amount into effect.
  claim if succeeds {
    every party in result.parties { spends_each_payment_once(party.waivers) }
  }

  // Nothing else is counted against it.
  claim if succeeds {
    every party in result.parties {
      every waiver in party.waivers {
        waiver.earlier_cents == waiver.cents_stated_earlier(party.waivers)
      }
    }
  }

  var event_dates = records.history.flat_map(event => event.dates()).sorted()
  event_dates.dedup()

  last_dates = records.history.filter_map(event => event.dates().max())
  var job = Job { rules: records.rules, event_dates, last_dates }
  for at, hire in records.parties {
    invariant job.has_parties(records.parties[..at])

    job.add_party(hire) catch reason { fail Problem { place: :party(at), reason } }
  }

  job.bills = job.add_events(records.history)
  job.add_work(job.bills)
  for edit party in job.parties {
    party.payments.sort_by(payment => (payment.date, payment.id[..]))
  }

  job.add_dependent_events(records.history)
  for edit party in job.parties { party.waivers = with_earlier_cents(party.waivers) }
  job
}

// The amounts of a party's own entries so far, with what they include of others' work.
pub fn Job.billed(self, party: Size, today: Date) -> Amount {
  claim result == billed_by(party, today, @bills)

  @bills
    .filter(bill => bill.party == party and bill.date <= today)
    .sum(bill => bill.own + bill.includes)
}

// Returns none if no entry is dated, cleared or bounced after `today`.
pub fn Job.later_entries(self, today: Date) -> LaterEntries? {
  dates = @last_dates.filter(date => date > today)
  LaterEntries { count: dates.size, latest: try dates.max() }
}

// Returns none while the job is under way. Work that follows a completion reopens the job.
pub fn Job.completion(self, today: Date) -> Completion? {
  claim if result is some(done) {
    done.date <= today and every work in @work { not done.date < work.date <= today }
  }

  claim (result is not none) == any date in @completions { @is_finished_since(date, today) }
  claim if result is some(done) {
    @completions.has(done.date) and every date in @completions { not done.date < date <= today }
  }

  claim if result is some(done) {
    (if done.noticed is some(noticed) {
      @completion_notices.has(noticed) and done.date <= noticed <= today
    })
      and every date in @completion_notices {
        if done.date <= date <= today { done.noticed is some(noticed) and noticed <= date }
      }
  }

  date = try @completions.filter(each => each <= today).max()
  if @work.any(work => date < work.date <= today) { return none }
  Completion { date, noticed: @completion_notices.filter(each => date <= each <= today).min() }
}

// The day that an ordinary waiver has to cover to close an estimate: that of the latest work or
// completion so far, or with neither, today.
pub fn Job.cut_off(self, today: Date) -> Date {
  spec dates = (@work.map(work => work.date) + @completions).filter(date => date <= today)
  claim if dates.is_empty() { result == today } else { dates.has(result) }
  claim every date in dates { date <= result }

  if @completion(today) is some(done) { return done.date }
  @work.last_where(work => work.date <= today)?.date else today
}

spec fn Job.is_finished_since(self, date: Date, today: Date) -> Bool {
  date <= today and every work in @work { not date < work.date <= today }
}

fn Job.add_party(edit self, hire: Hire) {
  if hire.name == owner or @party_by_name.has(hire.name) { fail Reason.name_is_taken(hire.name) }

  var above = List<Size>()
  if hire.hired_by != owner {
    hirer = @party_by_name.get(hire.hired_by) else fail Reason.unknown_hirer(hire.hired_by)
    above = @parties[hirer].above + [hirer]
  }

  needs_notice = hire.needs_notice else (not above.is_empty())
  @party_by_name[hire.name] = @parties.size
  @parties.push(Party { name: hire.name, above, needs_notice })
}

fn Job.find_party(self, name: Str) -> Size {
  @party_by_name.get(name) else fail Reason.unknown_party(name)
}

// Returns the work, to be added once it can be put in order.
fn Job.add_events(edit self, history: [Event]) -> List<Bill> {
  proved require @has_payments([])
    and @has_estimates([])
    and @payment_by_id.is_empty()
    and @has_only_completions_from(history)

  claim if succeeds { @has_payments(history) and @finds_payments_in(history) }
  claim if succeeds {
    @has_notices(history) and @has_only_completions_from(history)
  }

  claim if succeeds { @has_completions(history) and @has_bills(result, history) }
  claim if succeeds { @has_estimates(history) }

  var bills = List<Bill>()
  for at, event in history {
    // The job so far matches the events so far.
    invariant @has_payments(history[..at])
    invariant @has_bills(bills, history[..at])

    invariant @has_notices(history[..at])
    invariant @has_estimates(history[..at])

    @add_event(at, event, edit bills) catch reason { fail Problem { place: :event(at), reason } }
  }

  bills
}

fn Job.add_event(edit self, at: Size, event: Event, edit bills: List<Bill>) {
  match event {
    :work(entry) | :delivery(entry) => bills.push(@bill(at, entry))
    :notice(notice) => {
      edit party = @parties[@find_party(notice.party)]
      if notice.date <= (party.first_notice else notice.date) { party.first_notice = notice.date }
      if notice.estimate is some(amount) { party.estimates.push((notice.date, amount)) }
    }
    :payment(entry) => @add_payment(entry)
    :completion(milestone) => @completions.push(milestone.date)
    :completion_notice(_) | :conditional_waiver(_) | :unconditional_waiver(_) => {}
  }
}

// These events refer to others, which may come later in the history, so they're added last.
fn Job.add_dependent_events(edit self, history: [Event]) {
  proved require @finds_payments_in(history)
    and @has_only_waivers_from(history)
    and @has_only_completions_from(history)

  claim @has_only_waivers_from(history) and @has_only_completions_from(history)

  for at, event in history {
    @add_dependent_event(event) catch reason { fail Problem { place: :event(at), reason } }
  }
}

fn Job.add_dependent_event(edit self, event: Event) {
  match event {
    :completion_notice(notice) => {
      if @completions.all(date => date > notice.date) { fail Reason.notice_before_completion }
      @completion_notices.push(notice.date)
    }
    :conditional_waiver(entry) => @add_waiver(entry, @condition(entry))
    :unconditional_waiver(entry) => {
      if entry.payment is not none { fail Reason.unconditional_waiver_has_payment }
      if entry.amount is not none { fail Reason.unconditional_waiver_has_amount }
      @add_waiver(entry, :unconditional)
    }
    :work(_) | :delivery(_) | :notice(_) | :payment(_) | :completion(_) => {}
  }
}

fn Job.add_waiver(edit self, entry: WaiverEntry, condition: Condition) {
  waiver = Waiver {
    signed: entry.date,
    through: entry.through,
    except: entry.except,
    amount: entry.amount,
    condition,
    final: entry.final,
  }

  @parties[@find_party(entry.party)].waivers.push(waiver)
}

// The payment has to reach the signer, as its payee or as a contractor between payer and payee.
// Otherwise a mistyped id could release a party that was never paid.
fn Job.condition(self, entry: WaiverEntry) -> Condition {
  id = entry.payment else return :on_future_payment
  (payee, payment) = @payment_by_id.get(id) else fail Reason.unknown_payment(id)

  signer = @find_party(entry.party)
  if signer != payee and not @parties[payee].above[payment.payer_level..].has(signer) {
    fail Reason.payment_is_for_another_party(id)
  }

  :on_payment(payment)
}

fn Job.add_payment(edit self, entry: PaymentEntry) {
  if @payment_by_id.has(entry.id) { fail Reason.payment_id_is_taken(entry.id) }
  if not entry.dates().is_sorted() { fail Reason.payment_dates_out_of_order }

  payee = @find_party(entry.to)
  payment = Payment {
    id: entry.id,
    date: entry.date,
    amount: entry.amount,
    payer_level: @payer_level(entry.from, @parties[payee]),
    cleared: entry.cleared,
    bounced: entry.bounced,
  }

  @payment_by_id[entry.id] = (payee, payment)
  @parties[payee].payments.push(payment)
}

fn Job.payer_level(self, payer: Name?, payee: Party) -> Size {
  name = payer else return payee.level() - 1
  if name == owner { return 0 }

  contractor = @find_party(name)
  if not payee.above.has(contractor) { fail Reason.payer_is_not_above(name) }
  @parties[contractor].level()
}

fn Job.bill(self, at: Size, entry: WorkEntry) -> Bill {
  party = @find_party(entry.party)
  if entry.includes is none and @parties.any(other => other.above.last() == party) {
    fail Reason.includes_is_missing(entry.party)
  }

  includes = entry.includes else 0
  if includes > entry.amount { fail Reason.includes_exceeds_amount }
  Bill { at, party, date: entry.date, own: entry.amount - includes, includes }
}

// Gives each piece of work to the party that did it, and to every contractor above that party.
fn Job.add_work(edit self, take bills: List<Bill>) {
  proved require @work.is_empty()

  claim @parties.size == (old @parties).size
  claim every at, party in @parties { party == Party { ..(old @parties)[at], work: party.work } }

  claim if succeeds {
    @work.sum(work => work.amount) == (old bills).sum(bill => bill.own)
  }

  claim if succeeds {
    every bill in old bills {
      any work in @work {
        work.party == bill.party and work.date == bill.date and work.amount == bill.own
      }
    }
  }

  claim if succeeds {
    every at, _ in @parties { included_by(at, old bills) <= @work_below(at) }
  }

  // On one day, a supplier's work comes before its contractor's, whose bill may include it. The
  // rest of the key keeps the order of the history from mattering.
  bills.sort_by(bill => (bill.date, -@parties[bill.party].level(), bill.party, bill.own))

  // For each party, the work of those below it that its bills haven't included yet.
  var unbilled = List<Usd>.filled(@parties.size, 0), total = Usd(0)
  for id, bill in bills {
    invariant @work.size == id and every at, work in @work {
      work.date == bills[at].date and work.party == bills[at].party and work.amount == bills[at].own
    }

    invariant @work.sum(work => work.amount) == bills[..id].sum(bill => bill.own)
    invariant unbilled.size == @parties.size and every at, left in unbilled {
      0 <= left and left + included_by(at, bills[..id]) == @work_below(at)
    }

    total = total.checked_add(bill.own)
      else fail Problem { place: :event(bill.at), reason: :too_much_work }

    excess = bill.includes - unbilled[bill.party]
    if excess > 0 {
      fail Problem { place: :event(bill.at), reason: :includes_unrecorded_work(excess) }
    }

    @push_work(Work { id, party: bill.party, date: bill.date, amount: bill.own })
    unbilled[bill.party] -= bill.includes
    spec before = unbilled
    above = @parties[bill.party].above
    for done, contractor in above {
      invariant unbilled.size == before.size and every at, left in unbilled {
        left == before[at] + if above[..done].has(at) { bill.own } else { 0 }
      }

      unbilled[contractor] += bill.own
    }
  }
}

fn Job.push_work(edit self, work: Work) {
  proved require work.id == @work.size and every earlier in @work { earlier.date <= work.date }

  claim @work == old @work + [work]
  claim @parties.size == (old @parties).size
  claim every at, party in @parties { party == Party { ..(old @parties)[at], work: party.work } }

  earners = @parties[work.party].above + [work.party]
  prove every i in 0..earners.size {
    every j in 0..i { earners[j] < earners[i] }
  }

  for done, earner in earners {
    invariant every at, party in @parties {
      party == Party { ..(old @parties)[at], work: party.work }
    }

    invariant every at, party in @parties {
      party.work
        == if earners[..done].has(at) {
          (old @parties)[at].work + [work]
        } else {
          (old @parties)[at].work
        }
    }

    @parties[earner].work.push(work)
  }

  @work.push(work)
}
