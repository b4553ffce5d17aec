// What the homeowner supplies, in the shape of a job file. `Job.new` checks that it fits together.

import json { Json }
import time { Date }
import ./deadlines { Rules }
import ./money { Amount }

// The name by which the records refer to the homeowner.
pub const owner: Str = "owner"

// The history can be in any order.
pub data Records { rules: Rules, parties: List<Hire>, history: List<Event> }

pub data Hire {
  name: Name,
  // The owner, or a party that's earlier in the list.
  hired_by: Name,
  // By default, everyone has to give notice except those whom the owner hired.
  needs_notice: Bool? = none,
}

pub type Name = Text where is_printable(it), "must be a printable name"

pub type Event =
  | work(WorkEntry)
  | delivery(WorkEntry)  // This counts just as work does.
  | notice(NoticeEntry)  // A party told the owner that it's on the job.
  | payment(PaymentEntry)
  | conditional_waiver(WaiverEntry)
  | unconditional_waiver(WaiverEntry)
  | completion(Milestone)         // The whole job was finished.
  | completion_notice(Milestone)  // The owner recorded a notice of that.

pub data WorkEntry {
  // The last day of the work, and not the day of its bill.
  date: Date,
  party: Name,
  amount: Amount,
  // How much of `amount` passes on work that's entered under those below this party. A party that
  // hired others has to say, or a bill that's copied whole would be counted, and paid, twice.
  includes: Amount? = none,
}

pub data NoticeEntry {
  date: Date,
  party: Name,
  // What the party expects all of its work to come to, including that of everyone below it.
  estimate: Amount? = none,
}

pub data Milestone { date: Date }

pub data PaymentEntry {
  // Anything that tells it from the job's other payments, such as a check number.
  id: Name,
  date: Date,
  // The payee's hirer by default. It can be anyone above that too, as it is for a joint check.
  from: Name? = none,
  to: Name,
  amount: Amount,
  cleared: Date? = none,
  bounced: Date? = none,
}

pub data WaiverEntry {
  // The day that it was signed.
  date: Date,
  party: Name,
  through: Date,
  // How much of the unpaid work it leaves out, such as retention.
  except: Amount = 0,
  // The sum that's printed on a conditional waiver. A smaller payment won't put it into effect.
  amount: Amount? = none,
  // The id of the payment that a conditional waiver waits for, once that has been made.
  payment: Name? = none,
  // Whether its signer is finished with the job.
  final: Bool = false,
}

Records is Json
Event is Json { tag = :member("type") }

// The days on which it can change a claim.
pub fn Event.dates(self) -> List<Date> {
  match self {
    :work(entry) | :delivery(entry) => [entry.date]
    :notice(entry) => [entry.date]
    :payment(entry) => entry.dates()
    :conditional_waiver(entry) | :unconditional_waiver(entry) => [entry.date]
    :completion(milestone) | :completion_notice(milestone) => [milestone.date]
  }
}

pub fn PaymentEntry.dates(self) -> List<Date> {
  [some(@date), @cleared, @bounced].filter_map(date => date)
}

fn is_printable(name: Str) -> Bool {
  not name.is_blank() and not name.chars.any(char => char.is_unsafe_to_print())
}
