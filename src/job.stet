// A job whose records have been checked and sorted out by party, and what can be asked of one.
// building.stet makes it from the records.

part building, matching, supposing

import json
import time { Date }
import ./deadlines { Completion, Rules }
import ./money { Amount, Usd }
import ./payments { Payment, owner_level }
import ./problems { Problem, Reason }
import ./records { Event, Hire, Name, PaymentEntry, Records, WaiverEntry, WorkEntry, owner }
import ./waivers { Condition, Signing, Waiver, spends_each_payment_once, waivers_from }

pub type Job {
  pub readonly rules: Rules,
  // Each party comes after the one that hired it.
  pub readonly parties: List<Party> = [],
  // Oldest first.
  pub readonly work: List<Work> = [],
  // The days on which anything happened, in order.
  pub readonly event_dates: List<Date>,
  // For each entry of the history, the last day on which it can change a claim.
  last_dates: List<Date>,
  bills: List<Bill> = [],
  // This and the next are only read while the job is built.
  party_by_name: Map<Text, Size> = Map(),
  // Each payment, with the position of its payee.
  payment_by_id: Map<Text, (Size, Payment)> = Map(),
  completions: List<Date> = [],
  completion_notices: List<Date> = [],
}
  // No two parties have the same name.
  claim every at, party in @parties { @party_by_name.get(party.name) == at }
  claim every name, at in @party_by_name { at < @parties.size and @parties[at].name == name }
  // Whoever is above a party's contractor is above the party too.
  claim every at, party in @parties {
    every depth, contractor in party.above {
      contractor < at and @parties[contractor].above == party.above[..depth]
    }
  }
  claim every id, work in @work { work.id == id and work.party < @parties.size }
  claim is_in_order(@work) and every party in @parties { is_in_order(party.work) }
  // A party can claim for its own work and that of everyone below it, and for nothing else.
  claim every at, party in @parties {
    every work in @work {
      if is_within(@parties, work.party, at) { party.work.has(work) }
    }
  }
  claim every at, party in @parties {
    every work in party.work {
      @work.get(work.id) == work and is_within(@parties, work.party, at)
    }
  }

pub data Party {
  name: Text,
  // The positions of the contractors above it, from the one that the owner hired down to its hirer.
  above: List<Size>,
  needs_notice: Bool,
  first_notice: Date? = none,
  // Each estimate that its notices gave, with the day of the notice.
  estimates: List<(Date, Amount)> = [],
  // All that it could claim for, oldest first: its own work, and that of everyone below it.
  work: List<Work> = [],
  // The payments to it, oldest first.
  payments: List<Payment> = [],
  waivers: List<Waiver> = [],
}

// One party's own labor, materials and markup. `id` is its position in the job's work, and `party`
// is the position of whoever did it.
pub data Work { id: Size, party: Size, date: Date, amount: Amount }

// The entries that a day's figures don't fully count yet, and the latest date in any of them.
pub data LaterEntries { count: Size, latest: Date }

// A work entry, with its position in the history and its party's position in the job.
data Bill { at: Size, party: Size, date: Date, own: Amount, includes: Amount }

// Whether `party` is the contractor itself, or is below it.
pub spec fn is_within(parties: [Party], party: Int, contractor: Size) -> Bool {
  party == contractor or (parties.get(party) is some(found) and found.above.has(contractor))
}

pub spec fn is_in_order(work: [Work]) -> Bool {
  every later in 0..work.size {
    every earlier in 0..later {
      work[earlier].id < work[later].id and work[earlier].date <= work[later].date
    }
  }
}

pub fn Party.is_direct(self) -> Bool { @above.is_empty() }

// Counts down the chain of hiring from the owner, whose level is 0.
pub fn Party.level(self) -> Size { @above.size + 1 }

pub fn Party.has_given_notice(self, today: Date) -> Bool {
  @first_notice is some(given) and given <= today
}

// The latest estimate so far, or the largest of that day, with the day that it was given. A party
// that the owner hired has none.
pub fn Party.estimate(self, today: Date) -> (Date, Amount)? {
  claim (result is not none)
    == (not @above.is_empty() and any each in @estimates { each.0 <= today })
  claim if result is some(chosen) {
    @estimates.has(chosen) and chosen.0 <= today and every other in @estimates {
      other.0 > today or other.0 < chosen.0 or (other.0 == chosen.0 and other.1 <= chosen.1)
    }
  }

  if @is_direct() { return none }
  @estimates.filter(((given, _)) => given <= today).max()
}

pub fn Party.work_through(self, today: Date) -> [Work] {
  claim if is_in_order(@work) { result == @work.filter(work => work.date <= today) }

  @work[..@work.partition_point(work => work.date <= today)]
}

// The amounts of a party's own entries so far, with what they include of others' work.
pub fn Job.billed(self, party: Size, today: Date) -> Amount {
  claim result == billed_by(party, today, @bills)

  @bills
    .filter(bill => bill.party == party and bill.date <= today)
    .sum(bill => bill.own + bill.includes)
}

// Returns none if no entry is dated, cleared or bounced after `today`.
pub fn Job.later_entries(self, today: Date) -> LaterEntries? {
  dates = @last_dates.filter(date => date > today)
  LaterEntries { count: dates.size, latest: try dates.max() }
}

// Returns none while the job is under way. Work that follows a completion reopens the job.
pub fn Job.completion(self, today: Date) -> Completion? {
  claim if result is some(done) {
    done.date <= today and every work in @work { not done.date < work.date <= today }
  }

  claim (result is not none) == any date in @completions { @is_finished_since(date, today) }
  claim if result is some(done) {
    @completions.has(done.date) and every date in @completions { not done.date < date <= today }
  }

  claim if result is some(done) {
    (if done.noticed is some(noticed) {
      @completion_notices.has(noticed) and done.date <= noticed <= today
    })
      and every date in @completion_notices {
        if done.date <= date <= today { done.noticed is some(noticed) and noticed <= date }
      }
  }

  date = try @completions.filter(each => each <= today).max()
  if @work.any(work => date < work.date <= today) { return none }
  Completion { date, noticed: @completion_notices.filter(each => date <= each <= today).min() }
}

// The day that an ordinary waiver has to cover to close an estimate: that of the latest work or
// completion so far, or with neither, today.
pub fn Job.cut_off(self, today: Date) -> Date {
  spec dates = (@work.map(work => work.date) + @completions).filter(date => date <= today)
  claim if dates.is_empty() { result == today } else { dates.has(result) }
  claim every date in dates { date <= result }

  if @completion(today) is some(done) { return done.date }
  @work.last_where(work => work.date <= today)?.date else today
}

spec fn Job.is_finished_since(self, date: Date, today: Date) -> Bool {
  date <= today and every work in @work { not date < work.date <= today }
}
