import ./deadlines { FilingRule, Rules }
import ./helpers {
  cash, completion, conditional, day, job_with, notice, payment, unconditional, usual_rules, work,
}
import ./records { Event }

// The lumber yard gave notice, and has until June 30 to file.
fn finished_job(more: List<Event>) -> Job {
  job_with(
    more + [
      work("03-02", "lumber", 80),
      notice("03-02", "lumber"),
      work("04-01", "builder", 200, includes: 80),
      completion("04-01"),
    ]
  )
}

fn to_builder(job: Job, date: Str) -> FinalPayment { final_payments(job, day(date))[0] }

test "the final payment waits for the job to finish, and then for an unpaid supplier" {
  job = finished_job([])
  expect to_builder(job, "03-31").verdict == :job_is_unfinished
  expect to_builder(job, each("04-01", "06-30")).verdict
    == :wait(Risk { parties: ["lumber"], exposure: 80, safe_from: day("07-01") })
  expect to_builder(job, "07-01") == FinalPayment {
    contractor: "builder",
    balance: 200,
    uncleared: 0,
    unbilled: 0,
    verdict: :safe,
  }
}

test "one contractor's supplier doesn't hold up another contractor" {
  payments = final_payments(finished_job([work("03-02", "painter", 7)]), day("04-01"))
  expect payments[1..] == [
    FinalPayment { contractor: "painter", balance: 7, uncleared: 0, unbilled: 0, verdict: :safe },
  ]
}

test "a supplier's waiver makes it safe, but the contractor's doesn't" {
  expect to_builder(finished_job([unconditional("04-02", "lumber", "04-01")]), "04-02").verdict
    is :safe
  expect to_builder(finished_job([unconditional("04-02", "builder", "04-01")]), "04-02").verdict
    is :wait(_)
}

test "a joint check makes it safe once it clears, and comes off the balance" {
  job = finished_job([
    conditional("04-02", "lumber", "04-01", "lumber 04-02"),
    payment("04-02", "lumber", 80, from: "owner", cleared: "04-06"),
    cash("04-02", "builder", 20),
  ])
  expect to_builder(job, "04-05")
    is FinalPayment { balance: 100, uncleared: 80, verdict: :wait(_), .. }
  expect to_builder(job, "04-06") is FinalPayment { balance: 100, uncleared: 0, verdict: :safe, .. }
}

test "it waits for the last deadline at any depth, and for a notice that could still come" {
  job = job_with(
    [work("03-03", "lumber", 80), work("03-10", "pipes", 30), completion("03-10")],
    Rules { ..usual_rules(), filing: FilingRule { days: 90, after: :last_work } },
  )
  expect to_builder(job, "03-23").verdict == :wait(Risk {
    parties: ["lumber", "plumber", "pipes"],
    exposure: 110,
    safe_from: day("06-09"),
  })

  expect to_builder(job, "03-31").verdict is :safe
}

test "no day is promised if a deadline never comes" {
  job = job_with([work("03-03", "lumber", 80), completion("03-10")], Rules {
    filing: FilingRule { days: 9_999_999, after: :completion },
  })

  expect to_builder(job, "03-10").verdict is :wait(Risk { safe_from: none, .. })
}

test "the contractor's own uncleared check doesn't raise the balance" {
  job = finished_job([payment("04-02", "lumber", 80), cash("04-03", "lumber", 80, from: "owner")])
  expect to_builder(job, "04-03") is FinalPayment { balance: 120, uncleared: 0, .. }
}

test "a joint check stays off the balance when the contractor's older check clears too" {
  job = finished_job([
    payment("04-02", "lumber", 80, cleared: "04-09"),
    cash("04-03", "lumber", 80, from: "owner"),
  ])
  expect to_builder(job, each("04-08", "04-09")) is FinalPayment { balance: 120, uncleared: 0, .. }
}

test "the balance goes by the bills so far, and what they leave out is shown apart" {
  job = job_with([
    work("03-02", "pipes", 30),
    work("03-03", "builder", 100, includes: 10),
    work("03-09", "builder", 20, includes: 20),
  ])
  expect to_builder(job, "03-02") is FinalPayment { balance: 0, unbilled: 30, .. }
  expect to_builder(job, "03-08") is FinalPayment { balance: 100, unbilled: 20, .. }
  expect to_builder(job, "03-09") is FinalPayment { balance: 120, unbilled: 0, .. }
}

test "the balance stops at 0, however much is sent, until the checks bounce" {
  most = Usd.units(Int.max_value())
  job = finished_job([
    cash("04-02", "builder", 50),
    payment("04-03", "builder", most, bounced: "04-06"),
    payment("04-03", "pipes", most, from: "owner", bounced: "04-06"),
  ])
  expect to_builder(job, "04-05") is FinalPayment { balance: 0, uncleared: 150, .. }
  expect to_builder(job, "04-06") is FinalPayment { balance: 150, uncleared: 0, .. }
}

test "an open estimate holds up the final payment, on top of the claims" {
  job = finished_job([
    notice("03-02", "lumber", estimate: 100),
    notice("03-02", "pipes", estimate: 7),
  ])
  expect to_builder(job, "06-30").verdict == :wait(Risk {
    parties: ["lumber", "pipes"],
    exposure: 80,
    estimated_cents: 2700,
    safe_from: day("07-01"),
  })

  expect to_builder(job, "07-01").verdict is :safe
  expect final_payments(job, day("06-30"))[1].verdict is :safe
}

test "a party counts for the larger of its estimate and those of the parties it hired" {
  (plumbers, cents) = each((Usd(0), 3000), (Usd(29), 3000), (Usd(31), 3100))
  job = job_with([
    notice("03-02", "plumber", estimate: plumbers),
    notice("03-02", "pipes", estimate: 30),
    completion("04-01"),
  ])
  expect to_builder(job, "04-01").verdict is :wait(risk) and risk.total_cents() == cents
}

test "the day waits for an estimate's deadline only while it's open" {
  (estimate, safe_from) = each((Usd(80), "06-02"), (Usd(81), "07-01"))
  job = job_with(
    [work("03-03", "lumber", 80), notice("03-03", "lumber", estimate), completion("04-01")],
    Rules { filing: FilingRule { days: 90, after: :last_work } },
  )
  expect to_builder(job, "04-01").verdict is :wait(risk) and risk.safe_from == day(safe_from)
}

test "estimates can add up to more than an Amount holds" {
  most = Usd.units(Int.max_value())
  job = finished_job([notice("03-02", "lumber", most), notice("03-02", "pipes", most)])
  expect to_builder(job, "04-01").verdict is :wait(risk)
    and risk.total_cents() == 2 * i128(Int.max_value())
}
