// Compares the library with a slow model that follows every single dollar of work, and counts
// deadlines on its fingers. The model calls none of the library's code.

import ./job { Job }
import ./money { Usd }
import ./problems { Problem }
import ./standing { Standing }
import ./stories { Check, Law, Release, Story, Who, date_of, last_day }

// `labor` is its position among the story's work, oldest first. `earned_by` has whoever did it, and
// the contractors above them.
data Dollar { labor: Int, earned_by: List<Who>, day: Int, paid_to: List<Who> = [] }

fn has_cleared(cheque: Check, today: Int) -> Bool {
  (cheque.cleared() else last_day + 1) <= today < (cheque.bounced() else last_day + 1)
}

fn dollars_of_work(story: Story, today: Int) -> List<Dollar> {
  var dollars = List<Dollar>()
  work = story.work.sorted_by(
    each => (each.day, -story.chain(each.who).size, Int(each.who), each.dollars)
  )
  for labor, each in work {
    if each.day <= today {
      dollars.grow_by(each.dollars, Dollar {
        labor,
        earned_by: story.chain(each.who),
        day: each.day,
      })
    }
  }

  for cheque in story.checks.sorted_by(each => (-story.chain(each.to).size, each.day)) {
    if not has_cleared(cheque, today) { continue }
    for _ in 0..cheque.dollars {
      at = dollars.find_where(dollar => is_owed_to(dollar, cheque.to)) else break
      dollars[at].paid_to += story.reached_by(cheque)
    }
  }

  dollars
}

fn is_owed_to(dollar: Dollar, who: Who) -> Bool {
  dollar.earned_by.has(who) and not dollar.paid_to.has(who)
}

fn waivers_in_effect(story: Story, who: Who, today: Int) -> List<Release> {
  conditional = story.checks
    .filter(cheque => has_cleared(cheque, today) and story.reached_by(cheque).has(who))
    .filter_map(cheque => cheque.waiver)
  (story.waivers + conditional).filter(waiver => waiver.who == who and waiver.signed <= today)
}

fn due(law: Law, start: Int, days: Int) -> Int {
  var day = start + days
  while day == law.holiday or (law.weekends_extend and day % 7 is 0 | 6) { day += 1 }
  day
}

fn days_worked(story: Story, who: Who, today: Int) -> List<Int> {
  story.work
    .filter(each => story.chain(each.who).has(who) and each.day <= today)
    .map(each => Int(each.day))
}

fn missed_notice(story: Story, who: Who, worked: Int, today: Int) -> Bool {
  (days, if_late) = story.law.notice else return false
  if not (story.terms[Int(who)].needs_notice else (not story.is_direct(who))) { return false }

  start = if if_late is :forfeits {
    days_worked(story, who, today).min() else worked
  } else {
    worked
  }

  last = due(story.law, start, days)
  today > last and not story.notices.any(((sender, given)) => sender == who and given <= last)
}

fn has_expired(story: Story, who: Who, today: Int) -> Bool {
  law = story.law
  last_work = days_worked(story, who, today).max() else return false
  if law.filing_after is :last_work and today > due(law, last_work, law.filing_days) { return true }

  done =
    story.completions.map(each => Int(each.0)).filter(day => day <= today).max() else return false
  if story.work.any(each => done < each.day <= today) { return false }
  if law.filing_after is :completion and today > due(law, done, law.filing_days) { return true }

  (within_days, direct_days, other_days) = law.completion_notice else return false
  days = if story.is_direct(who) { direct_days } else { other_days }
  story.completions
    .filter_map(((day, delay)) => delay.map(later => day + later))
    .any(
      noticed => done <= noticed <= due(law, done, within_days) and today > due(law, noticed, days)
    )
}

fn claimed_dollars(story: Story, dollars: [Dollar], who: Who, today: Int) -> List<Dollar> {
  if has_expired(story, who, today) { return [] }

  owed = dollars.filter(dollar => is_owed_to(dollar, who))
  waived = waivers_in_effect(story, who, today).map(
    waiver => owed.count(dollar => dollar.day <= min(waiver.through, waiver.signed)) - waiver.except
  )
  owed[(waived + [0]).max() else 0..].filter(
    dollar => not missed_notice(story, who, dollar.day, today)
  )
}

test "every claim, and the total exposure, match the model on every day" (story: Story) {
  job = story.job()
  for today in 0..=last_day {
    dollars = dollars_of_work(story, today)
    claimed = Who.all.map(who => claimed_dollars(story, dollars, who, today))
    var exposure = 0
    for labor in 0..story.work.size {
      exposure += claimed
          .map(some_dollars => some_dollars.count(dollar => dollar.labor == labor))
          .max()
        else 0
    }

    standing = Standing(job, date_of(today))
    for at, account in standing.accounts { expect account.claimable() == Usd(claimed[at].size) }
    expect standing.exposure == Usd(exposure)
  }
}

test "a job is refused just when a party's bills include more than was done below it" (
  story: Story,
) {
  if Who.all.any(who => story.overstates(who)) {
    expect Job(story.records_as_told()) fails Problem { reason: :includes_unrecorded_work(_), .. }
  } else {
    expect Job(story.records_as_told()) succeeds
  }
}
