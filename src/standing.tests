import ./deadlines { FilingRule, NoticeRule, Rules }
import ./helpers { claims, completion, completion_notice, day, job_with, notice, usual_rules, work }

test "a job with no history has no exposure" { expect claims(job_with([]), "03-02") == ": 0" }

test "work that a supplier and its contractors all claim counts once" {
  job = job_with([
    work("03-02", "pipes", 30),
    work("03-03", "plumber", 100, includes: 30),
    work("03-04", "lumber", 80),
    work("03-05", "builder", 200, includes: 180),
    work("03-05", "painter", 7),
  ])
  expect claims(job, "03-01") == ": 0"
  expect claims(job, "03-02") == "builder 30, plumber 30, pipes 30: 30"
  expect claims(job, "03-05") == "builder 200, lumber 80, plumber 100, pipes 30, painter 7: 207"
}

test "without a notice, each delivery lapses in turn, but only for the supplier" {
  job = job_with([work("03-03", "lumber", 80), work("03-10", "lumber", 5)])
  expect claims(job, "03-23") == "builder 85, lumber 85: 85"
  expect claims(job, "03-24") == "builder 85, lumber 5: 85"
  expect claims(job, "03-31") == "builder 85: 85"
  expect Standing(job, day("03-23")).accounts[1].notice_due == day("03-23")
  expect Standing(job, day("03-24")).accounts[1].notice_due == day("03-30")
  expect Standing(job, day("03-31")).accounts[1].lapsed(:missed_notice) == 85
}

test "a late notice reaches back, or forfeits everything, as the rules say" {
  history = [work("03-03", "lumber", 80), work("03-10", "lumber", 5), notice("03-24", "lumber")]
  expect claims(job_with(history), "09-01") == "builder 85, lumber 5: 85"

  strict = Rules { ..usual_rules(), notice: NoticeRule { days: 20, if_late: :forfeits } }
  expect claims(job_with(history, strict), "09-01") == "builder 85: 85"
  expect claims(job_with(history + [notice("03-23", "lumber")], strict), "09-01")
    == "builder 85, lumber 85: 85"
}

test "rights expire on the day after the filing deadline" {
  job = job_with([work("03-03", "lumber", 80), notice("03-03", "lumber"), completion("04-01")])
  expect claims(job, "06-30") == "builder 80, lumber 80: 80"
  expect claims(job, "07-01") == ": 0"
  expect Standing(job, day("07-01")).accounts[1].lapsed(:expired) == 80
}

test "a party's clock runs from the last work by it or anyone below it" {
  rules = Rules { filing: FilingRule { days: 10, after: :last_work } }
  job = job_with(
    [work("03-02", "lumber", 80), work("03-09", "pipes", 30), work("04-01", "lumber", 1)],
    rules,
  )
  expect claims(job, "03-13") == "builder 110, plumber 30, pipes 30: 110"
  expect claims(job, "03-20") == ": 0"
  expect claims(job, "04-01") == "builder 111, lumber 81: 111"
}

test "a notice of completion ends a supplier's right before its contractor's" {
  shorter = deadlines.CompletionNoticeRule { within_days: 15, direct_days: 60, other_days: 30 }
  job = job_with(
    [work("03-03", "lumber", 80), completion("04-01"), completion_notice("04-06")],
    Rules { filing: usual_rules().filing, completion_notice: shorter },
  )
  expect claims(job, "05-06") == "builder 80, lumber 80: 80"
  expect claims(job, "05-07") == "builder 80: 80"
  expect claims(job, "06-06") == ": 0"
}
