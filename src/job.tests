import ./helpers {
  cash, completion, completion_notice, conditional, day, job_with, notice, payment, usual_rules,
  work,
}

// Returns why this history is refused.
fn refusal(history: List<Event>) -> Text {
  _ = job_with(history) catch problem { return "{problem}" }
  "accepted"
}

fn hiring_refusal(hires: [(Str, Str)]) -> Text {
  parties = hires.map(((name, hired_by)) => Hire { name, hired_by })
  _ = Job(Records { rules: usual_rules(), parties, history: [] }) catch e { return "{e}" }
  "accepted"
}

const sample = `
  {
    "rules": {"filing": {"days": 90, "after": "last_work"}},
    "parties": [{"name": "Oak", "hired_by": "owner", "needs_notice": true}],
    "history": [{"type": "delivery", "date": "2026-03-02", "party": "Oak", "amount": 12.5}]
  }
  `

test "a job is read from JSON" {
  job = Job.from_json(sample)
  expect job.parties[0].needs_notice
  expect job.work == [Work { id: 0, party: 0, date: day("03-02"), amount: 12.50 }]
}

test "a file with a bad value or a misspelled field is refused" {
  (good, bad) = each(
    ("12.5", "-1"),
    ("12.5", "12.505"),
    ("03-02", "02-30"),
    ("90", "-1"),
    ("needs_notice", "need_notice"),
    ("delivery", "gift"),
    (`"Oak"`, `" "`),
    (`"Oak"`, `"O\u001bak"`),
  )
  expect Job.from_json(sample.replace(good, bad)) fails json.Error { .. }
}

test "work belongs to whoever did it and to everyone above, less what a bill passes on" {
  job = job_with([work("03-09", "plumber", 900, includes: 300), work("03-02", "pipes", 300)])
  amounts = job.parties.map(party => party.work.map(each => each.amount))
  expect "{amounts}" == "[[300.00, 600.00], [], [300.00, 600.00], [300.00], []]"
}

test "a party has a name of its own, and is listed after its hirer" {
  expect hiring_refusal([("owner", "owner")]) == `parties[0]: the name "owner" is already in use`
  expect hiring_refusal([("a", "owner"), ("a", "owner")])
    == `parties[1]: the name "a" is already in use`
  expect hiring_refusal([("a", "b"), ("b", "a")])
    == `parties[0]: "b" is neither "owner" nor a party that's listed earlier`
}

test "an event names a party" {
  expect refusal([
    each(
      work("03-02", "roofer", 1),
      notice("03-02", "roofer"),
      cash("03-02", "roofer", 1),
      cash("03-02", "lumber", 1, from: "roofer"),
    ),
  ]) == `history[0]: "roofer" isn't one of the parties`
}

test "a contractor's bill includes only work that's entered below it, and only once" {
  lumber = work("03-02", "lumber", 80)
  expect refusal([work("03-02", "builder", 80, includes: 80), lumber]) == "accepted"
  expect refusal([work("03-02", each("builder", "plumber"), 90, includes: none)])
    .contains("hired others")
  expect refusal([work("03-02", each("pipes", "painter"), 90, includes: none)]) == "accepted"
  expect refusal([lumber, work("03-02", "builder", 70, includes: 80)])
    == `history[1]: "includes" is more than "amount"`
  expect refusal([lumber, work("03-01", "builder", 90, includes: 80)]).contains("$80.00 more")
  expect refusal([lumber, work("03-02", "plumber", 90, includes: 80)]).contains("$80.00 more")

  twice = [work("03-03", "builder", 90, includes: 50), work("03-04", "builder", 90, includes: 50)]
  expect refusal([lumber] + twice)
    == `history[2]: "includes" is $20.00 more than the unbilled work of those below, by that date`
}

test "what a subcontractor's bill passes on can be included just once by the contractor above" {
  below = [work("03-02", "pipes", 3000), work("03-03", "plumber", 9000, includes: 3000)]
  expect refusal(below + [work("03-04", "builder", 20_000, includes: 9000)]) == "accepted"
  expect refusal(below + [work("03-04", "builder", 20_000, includes: 12_000)])
    == `history[2]: "includes" is $3,000.00 more than the unbilled work of those below, by that date`
}

test "work that can't be added up is refused" {
  most = work("03-02", "lumber", Usd.units(Int.max_value()))
  expect refusal([most]) == "accepted"
  expect refusal([most, work("03-03", "painter", 0.01)])
    == "history[1]: the work adds up to more than can be counted"
}

test "a notice of completion follows a completion" {
  expect refusal([completion_notice("04-01"), completion("04-01")]) == "accepted"
  expect refusal([completion_notice("04-01"), completion("04-02")])
    == "history[0]: there's no completion on or before this notice of completion"
}

test "later work reopens the job, and the old notice of completion no longer counts" {
  job = job_with([
    work("04-01", "painter", 5),
    completion("04-01"),
    completion_notice("04-03"),
    work("04-10", "painter", 5),
    completion("04-12"),
  ])
  expect job.completion(day("03-31")) is none
  expect job.completion(day("04-02")) == Completion { date: day("04-01") }
  expect job.completion(day("04-03")) == Completion { date: day("04-01"), noticed: day("04-03") }
  expect job.completion(day("04-10")) is none
  expect job.completion(day("04-12")) == Completion { date: day("04-12") }
}

test "an entry with later dates counts once, and what a waiver runs through isn't one of them" {
  job = job_with([
    payment("03-02", "pipes", 1, cleared: "03-04", bounced: "03-06"),
    conditional("03-02", "pipes", "12-31", "pipes 03-02"),
  ])
  expect job.later_entries(day("03-01")) == LaterEntries { count: 2, latest: day("03-06") }
  expect job.later_entries(day(each("03-02", "03-05")))
    == LaterEntries { count: 1, latest: day("03-06") }
  expect job.later_entries(day("03-06")) is none
}

test "a payment has an id of its own, dates in order, and a payer above its payee" {
  expect refusal([cash("03-02", "pipes", 1), cash("03-02", "pipes", 2)])
    == `history[1]: another payment has the id "pipes 03-02"`

  (cleared, bounced) =
    each((some("03-01"), none), (none, some("03-01")), (some("03-04"), some("03-03")))
  expect refusal([payment("03-02", "pipes", 1, none, cleared, bounced)])
    == `history[0]: "date", "cleared" and "bounced" have to be in that order`

  expect refusal([cash("03-02", "pipes", 1, from: "builder")]) == "accepted"
  expect refusal([cash("03-02", "plumber", 1, from: "pipes")])
    == `history[0]: "pipes" is neither "owner" nor a contractor above the payee`
}

test "a conditional waiver names a payment that reaches its signer" {
  cheque = cash("03-02", "pipes", 1, from: "builder")
  expect refusal([conditional("03-02", each("pipes", "plumber"), "03-02", "pipes 03-02"), cheque])
    == "accepted"
  expect refusal([conditional("03-02", each("builder", "lumber"), "03-02", "pipes 03-02"), cheque])
    == `history[0]: the payment "pipes 03-02" doesn't pay the party that signed`
  expect refusal([conditional("03-02", "pipes", "03-02", "7")])
    == `history[0]: no payment has the id "7"`
}

test "an unconditional waiver names no payment" {
  entry = WaiverEntry { date: day("03-02"), party: "pipes", through: day("03-02"), payment: "7" }
  expect refusal([:unconditional_waiver(entry)])
    == `history[0]: an unconditional waiver can't wait for a "payment"`
}

test "an unconditional waiver states no amount, even 0" {
  entry = WaiverEntry { date: day("03-02"), party: "pipes", through: day("03-02"), amount: 0 }
  expect refusal([:unconditional_waiver(entry)])
    == `history[0]: an unconditional waiver can't have an "amount"`
}

// The sample, with a waiver of that type in place of its delivery.
fn sample_with_waiver(kind: Str, more: Str) -> Text {
  sample.replace("delivery", kind).replace(`"amount": 12.5`, `"through": "2026-03-02"` + more)
}

test "either kind of waiver is final just when it says so" {
  kind = each("conditional_waiver", "unconditional_waiver")
  (more, final) = each(("", false), (`, "final": false`, false), (`, "final": true`, true))
  expect Job.from_json(sample_with_waiver(kind, more)).parties[0].waivers[0].final == final
}

test "a waiver's \"final\" is true or false, and nothing else" {
  kind = each("conditional_waiver", "unconditional_waiver")
  more = `, "final": ` + each(`"maybe"`, `"true"`, "1", "null")
  expect Job.from_json(sample_with_waiver(kind, more)) fails json.Error { .. }
}

test "a notice's estimate is read from JSON, and can't be negative" {
  source = sample.replace(`"delivery"`, `"notice"`).replace(`"amount"`, `"estimate"`)
  expect Job.from_json(source).parties[0].estimates == [(day("03-02"), 12.50)]
  expect Job.from_json(source.replace("12.5", "-1")) fails json.Error { .. }
}

test "the latest estimate counts, or the largest on one day" {
  history: List<Event> = [
    notice("03-02", "lumber", estimate: 120),
    notice("03-04", "lumber", estimate: 70),
    notice("03-04", "lumber", estimate: 80),
    notice("03-05", "lumber"),
    notice("03-06", "lumber", estimate: 0),
  ]
  lumber = job_with(each(history, history.reversed())).parties[1]
  expect lumber.estimate(day("03-01")) is none
  expect lumber.estimate(day("03-03")) == (day("03-02"), 120)
  expect lumber.estimate(day(each("03-04", "03-05"))) == (day("03-04"), 80)
  expect lumber.estimate(day("03-06")) == (day("03-06"), 0)
}

test "the estimate of a party that the owner hired is ignored" {
  builder = job_with([notice("03-02", "builder", estimate: 500)]).parties[0]
  expect builder.estimate(day("03-02")) is none
}
