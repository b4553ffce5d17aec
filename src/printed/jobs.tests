// The job files that this folder's tests print reports on.

import ../helpers { day }
import ../job { Job }
import ../report { status_report }

pub const usual_rules = `
  "notice": {"days": 20, "if_late": "reaches_back"},
  "filing": {"days": 90, "after": "completion"}
  `

pub const no_notice_rule = `"filing": {"days": 90, "after": "completion"}`

pub const oak_and_ridge = `
  {"name": "Oak Builders", "hired_by": "owner"},
  {"name": "Ridge Lumber", "hired_by": "Oak Builders"}
  `

pub const with_plumbing = `
  {"name": "Oak Builders", "hired_by": "owner"},
  {"name": "Ridge Lumber", "hired_by": "Oak Builders"},
  {"name": "Vega Plumbing", "hired_by": "Oak Builders"},
  {"name": "Bay Pipe", "hired_by": "Vega Plumbing"}
  `

// Later cases have shorter names.
pub const oak_ridge = `{"name": "Oak", "hired_by": "owner"}, {"name": "Ridge", "hired_by": "Oak"}`

pub const oak_vega_bay = `
  {"name": "Oak", "hired_by": "owner"},
  {"name": "Vega", "hired_by": "Oak"},
  {"name": "Bay", "hired_by": "Vega"}
  `

pub fn job_of(history: Str, parties: Str = oak_and_ridge, rules: Str = usual_rules) -> Job {
  Job.from_json("\{\"rules\": \{{rules}}, \"parties\": [{parties}], \"history\": [{history}]}")
}

pub fn report_on_july_6(history: Str) -> Text { status_report(job_of(history), day("07-06")) }
