// Why no party is credited with money that didn't reach it. A credit is on one piece of work, so it
// counts at most once for any party, and only for those who share that work with the payee.

part of payments

spec fn is_paid_up_to(next: Int, work: [Work], paid: [Amount]) -> Bool {
  every at, each in work { at >= next or paid.get(at) == each.amount }
}

// What those above `level` have paid for one piece of work.
spec fn credit_on(id: Int, credits: [List<Credit>], level: Int) -> Usd {
  claim result >= 0

  if id < 0 or id >= credits.size { return 0 }
  credits[id].sum(credit => if credit.payer_level < level { credit.amount } else { 0 })
}

spec fn credit_on_all(work: [Work], credits: [List<Credit>], level: Int) -> Usd {
  work.sum(each => credit_on(each.id, credits, level))
}

spec fn credit_for(party: Party, credits: [List<Credit>]) -> Usd {
  credit_on_all(party.work, credits, party.above.size + 1)
}

spec fn changes_only(work: [Work], before: [List<Credit>], after: [List<Credit>]) -> Bool {
  after.size == before.size and every id, credits in after {
    credits == before[id] or any each in work { each.id == id }
  }
}

// Whatever work a party at `level` has, its credit has grown by no more than `amount`.
spec fn adds_at_most(
  amount: Usd,
  level: Int,
  before: [List<Credit>],
  after: [List<Credit>],
) -> Bool {
  every work: List<Work> {
    if is_in_order(work) {
      credit_on_all(work, after, level) <= credit_on_all(work, before, level) + amount
    }
  }
}

proof fn one_more_credit(credit: Credit, id: Int, before: [List<Credit>], after: [List<Credit>]) {
  require 0 <= id < before.size and after == before.with_item_at(id, before[id] + [credit])

  claim every level: Size {
    adds_at_most(if credit.payer_level < level { credit.amount } else { 0 }, level, before, after)
  }
}

// A party that's listed before the payee shares work with it only if it's above the payee.
proof fn reaches_only_those_above(
  job: Job,
  at: Size,
  earlier: Size,
  before: [List<Credit>],
  after: [List<Credit>],
  today: Date,
) {
  require earlier < at < job.parties.size and changes_only(job.parties[at].work, before, after)
  require every level: Size {
    adds_at_most(total_from_above(job.parties[at].payments, level, today), level, before, after)
  }

  claim credit_for(job.parties[earlier], after)
    <= credit_for(job.parties[earlier], before) + sent_past([job.parties[at]], earlier, today)

  payee = job.parties[at]
  other = job.parties[earlier]
  if not payee.above.has(earlier) {
    prove every one in payee.work {
      every another in other.work { one.id != another.id }
    }
  }
}
