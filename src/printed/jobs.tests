// The job files that this folder's tests print reports on. They're written as JSON, so that the
// tests cover reading each field too.

import ../helpers { day }
import ../job { Job }
import ../report { plan_report, status_report }

// Each test picks its parties from these.
pub table Member | hire: Str {
  oak            | `{"name": "Oak", "hired_by": "owner"}`
  ridge          | `{"name": "Ridge", "hired_by": "Oak"}`
  lux            | `{"name": "Lux", "hired_by": "Oak"}`
  vega           | `{"name": "Vega", "hired_by": "Oak"}`
  bay            | `{"name": "Bay", "hired_by": "Vega"}`
  moss           | `{"name": "Moss", "hired_by": "Vega"}`
  elm            | `{"name": "Elm", "hired_by": "owner"}`
}

pub const usual_rules = `
  "notice": {"days": 20, "if_late": "reaches_back"},
  "filing": {"days": 90, "after": "completion"}
  `

pub const no_notice_rule = `"filing": {"days": 90, "after": "completion"}`

pub fn job_of(parties: [Member], history: Str, rules: Str = usual_rules) -> Job {
  hires = parties.map(party => party.hire).join(", ")
  Job.from_json("\{\"rules\": \{{rules}}, \"parties\": [{hires}], \"history\": [{history}]}")
}

pub fn report_on(date: Str, job: Job) -> Text { status_report(job, day(date)) }
pub fn plan_on(date: Str, job: Job) -> Text { plan_report(job, day(date)) }
