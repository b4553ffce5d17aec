// The job files that this folder's tests print reports on. They're written as JSON, so that the
// tests cover reading each field too.

import ../helpers { day }
import ../job { Job }
import ../report { plan_report, status_report, timeline_report }

// Each test picks its parties from these.
pub table Member | hire: Str {
  oak            | `{"name": "Oak", "hired_by": "owner"}`
  ridge          | `{"name": "Ridge", "hired_by": "Oak"}`
  lux            | `{"name": "Lux", "hired_by": "Oak"}`
  dale           | `{"name": "Dale", "hired_by": "Oak", "needs_notice": false}`
  vega           | `{"name": "Vega", "hired_by": "Oak"}`
  bay            | `{"name": "Bay", "hired_by": "Vega"}`
  moss           | `{"name": "Moss", "hired_by": "Vega"}`
  cole           | `{"name": "Cole", "hired_by": "Bay"}`
  elm            | `{"name": "Elm", "hired_by": "owner"}`
  fir            | `{"name": "Fir", "hired_by": "Elm"}`
  ash            | `{"name": "Ash", "hired_by": "Fir"}`
}

pub const usual_rules = `
  "notice": {"days": 20, "if_late": "reaches_back"},
  "filing": {"days": 90, "after": "completion"}
  `

pub const no_notice_rule = `"filing": {"days": 90, "after": "completion"}`

pub fn job_of(parties: [Member], history: Str, rules: Str = usual_rules) -> Job {
  hires = parties.map(party => party.hire).join(", ")
  Job.from_json("\{\"rules\": \{{rules}}, \"parties\": [{hires}], \"history\": [{history}]}")
}

pub fn report_on(date: Str, job: Job) -> Text { status_report(job, day(date)) }
pub fn plan_on(date: Str, job: Job) -> Text { plan_report(job, day(date)) }
pub fn timeline_on(date: Str, job: Job) -> Text { timeline_report(job, day(date)) }

// Several tests share each of the jobs below, and give just the entries that they're about.

// Ridge delivered $8,000 in June and gave notice. Oak billed $20,000 with that, and has finished.
pub fn june_lumber_job(more: Str) -> Job {
  history = `
    {"type": "delivery", "date": "2026-06-01", "party": "Ridge", "amount": 8000},
    {"type": "notice", "date": "2026-06-03", "party": "Ridge"},
    {"type": "work", "date": "2026-06-26", "party": "Oak", "amount": 20000, "includes": 8000},
    {"type": "completion", "date": "2026-06-26"}
    `
  job_of([:oak, :ridge], joined(history, more))
}

// Ridge estimated $22,000, and delivered $14,200 in March. Oak finished three months later.
pub fn estimated_lumber_job(more: Str) -> Job {
  history = `
    {"type": "notice", "date": "2026-03-05", "party": "Ridge", "estimate": 22000},
    {"type": "delivery", "date": "2026-03-09", "party": "Ridge", "amount": 14200},
    {"type": "work", "date": "2026-06-26", "party": "Oak", "amount": 40000, "includes": 14200},
    {"type": "completion", "date": "2026-06-26"}
    `
  job_of([:oak, :ridge], joined(history, more))
}

// The only work is $30,000 of Oak's own, and it has finished.
pub fn oaks_own_job(parties: [Member], more: Str, rules: Str = usual_rules) -> Job {
  history = `
    {"type": "work", "date": "2026-06-26", "party": "Oak", "amount": 30000, "includes": 0},
    {"type": "completion", "date": "2026-06-26"}
    `
  job_of(parties, joined(history, more), rules)
}

// Oak's $30,000 includes Ridge's $8,000 and Vega's $9,000, of which $2,500 is Bay's. All three gave
// notice, and the job is finished.
pub fn lumber_and_plumbing_job(more: Str, more_parties: [Member] = []) -> Job {
  history = `
    {"type": "delivery", "date": "2026-05-04", "party": "Ridge", "amount": 8000},
    {"type": "notice", "date": "2026-05-06", "party": "Ridge"},
    {"type": "delivery", "date": "2026-05-05", "party": "Bay", "amount": 2500},
    {"type": "notice", "date": "2026-05-11", "party": "Bay"},
    {"type": "work", "date": "2026-05-15", "party": "Vega", "amount": 9000, "includes": 2500},
    {"type": "notice", "date": "2026-05-18", "party": "Vega"},
    {"type": "work", "date": "2026-06-26", "party": "Oak", "amount": 30000, "includes": 17000},
    {"type": "completion", "date": "2026-06-26"}
    `
  parties: List<Member> = [:oak, :ridge, :vega, :bay]
  job_of(parties + more_parties, joined(history, more))
}

// Bay and Vega have both waived Bay's March delivery, with no payment entered. Bay's $2,000 in May
// and Vega's own $1,000 are still open.
pub fn waived_pipes_job(more: Str = "") -> Job {
  history = `
    {"type": "delivery", "date": "2026-03-05", "party": "Bay", "amount": 2000},
    {"type": "unconditional_waiver", "date": "2026-04-10", "party": "Bay", "through": "2026-03-31"},
    {"type": "unconditional_waiver", "date": "2026-04-10", "party": "Vega",
      "through": "2026-03-31"},
    {"type": "delivery", "date": "2026-05-05", "party": "Bay", "amount": 2000},
    {"type": "work", "date": "2026-05-20", "party": "Vega", "amount": 5000, "includes": 4000},
    {"type": "work", "date": "2026-05-31", "party": "Oak", "amount": 10000, "includes": 5000},
    {"type": "completion", "date": "2026-05-31"}
    `
  job_of([:oak, :vega, :bay], joined(history, more), no_notice_rule)
}

fn joined(history: Str, more: Str) -> Text {
  if more.is_empty() { history } else { "{history}, {more}" }
}
