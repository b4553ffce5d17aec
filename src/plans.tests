import ./helpers {
  cash, completion, conditional, day, job_with, notice, payment, short, unconditional,
  usual_parties, usual_rules, work,
}
import ./records { Event, Hire, Records }

// The builder has billed $200, of which $80 is lumber and $50 is plumbing, with $30 of pipes.
fn billed_job(more: List<Event>) -> Job {
  job_with(
    more + [
      work("03-02", "lumber", 80),
      work("03-03", "pipes", 30),
      work("03-04", "plumber", 50, includes: 30),
      work("03-05", "builder", 200, includes: 130),
    ]
  )
}

fn builders_plan(more: List<Event>) -> Plan { payment_plans(billed_job(more), day("03-10"))[0] }

// Sums up a plan, as in "lumber 70 except 10, short 10".
fn summary(plan: Plan) -> Text {
  var parts = plan.steps.map(step => step.summary())
  if plan.holdback > 0 { parts.push("hold {short(plan.holdback)}") }
  if plan.shortfall_cents > 0 { parts.push("short {plan.shortfall_cents / 100}") }
  if plan.contractors_check is some(cheque) { parts.push(cheque.summary()) }
  parts.join(", ")
}

fn Step.summary(self) -> Text {
  match self {
    :joint_check(cheque) => cheque.summary()
    :waiver(waiver) =>
      "{waiver.signer} waives on {waiver.payee} {short(waiver.amount)}" + excepting(waiver.except)
  }
}

fn Check.summary(self) -> Text { "{@payee} {short(@amount)}{excepting(@except)}" }

fn excepting(amount: Amount) -> Text {
  if amount > 0 { " except {short(amount)}" } else { "" }
}

test "the deepest are paid first, and their checks come off the claims above them" {
  expect summary(builders_plan([])) == "pipes 30, lumber 80, plumber 20, builder 70"
}

test "joint checks go as far as the money does" {
  plan = builders_plan([cash("03-06", "builder", 100)])
  expect summary(plan) == "pipes 30, lumber 70 except 10, short 30"
  expect plan.still_open == ["lumber", "plumber"]
}

test "an estimate is held back as far as the money goes, unless a joint check's waiver closes it" {
  paid_up: List<Event> = [cash("03-06", "lumber", 80)]
  expect summary(builders_plan([notice("03-02", "lumber", estimate: 100)]))
    == "pipes 30, lumber 80, plumber 20, builder 70"
  expect summary(builders_plan(paid_up + [notice("03-02", "lumber", estimate: 100)]))
    == "pipes 30, plumber 20, hold 20, builder 130 except 20"
  expect summary(builders_plan(paid_up + [notice("03-02", "lumber", estimate: 300)]))
    == "pipes 30, plumber 20, hold 150, short 70"
}

test "a waiver runs through the cut-off only if its signer has an estimate that counts" {
  plan = builders_plan([
    notice("03-02", "lumber", estimate: 0),
    notice("03-02", "builder", estimate: 500),
    notice("03-11", "pipes", estimate: 500),
    completion("03-09"),
  ])
  expect plan.joint_checks().map(cheque => cheque.through)
    == [day("03-03"), day("03-09"), day("03-04")]
  expect plan.contractors_check?.through == day("03-05")
}

test "anyone that someone else's uncleared payment goes to or skips is passed over" {
  expect summary(builders_plan([payment("03-06", "pipes", 1, from: "builder")]))
    == "lumber 80, hold 50, builder 70 except 50"

  // With the pipe shop's claim waived, only the payment that skips the plumber holds it up.
  waived = unconditional("03-06", "pipes", "03-03")
  expect summary(builders_plan([waived, payment("03-06", "pipes", 1, from: "builder")]))
    == "lumber 80, hold 50, builder 70 except 50"
  expect summary(builders_plan([waived, payment("03-06", "pipes", 1)]))
    == "lumber 80, plumber 50, builder 70"
}

test "a hirer is passed over while someone below it has a claim, but not for an estimate" {
  expect summary(builders_plan([payment("03-06", "pipes", 1)]))
    == "lumber 80, hold 50, builder 70 except 50"
  expect summary(builders_plan([
    cash("03-06", "pipes", 30),
    notice("03-03", "pipes", estimate: 40),
  ])) == "lumber 80, plumber 50, hold 10, builder 60 except 10"
}

test "a payment that has bounced, or is dated later, passes nobody over" {
  other = each(payment("03-06", "pipes", 1, bounced: "03-10"), payment("03-11", "pipes", 1))
  expect summary(builders_plan([other])) == summary(builders_plan([]))
}

test "the owner's uncleared check counts as cleared, and so does a waiver that it's enough for" {
  sent = payment("03-06", "lumber", 60, from: "owner", bounced: "03-11")
  expect summary(builders_plan([sent, conditional("03-06", "lumber", "03-02", "lumber 03-06", 60)]))
    == "pipes 30, plumber 20, builder 90"
  expect summary(builders_plan([sent, conditional("03-06", "lumber", "03-02", "lumber 03-06", 61)]))
    == "pipes 30, lumber 20, plumber 20, builder 70"
}

test "a contractor that has waived its claim is still paid, and excepts nothing" {
  expect summary(builders_plan([unconditional("03-06", "builder", "03-05")]))
    .ends_with("builder 70")
}

test "each contractor's money goes only to those below it" {
  plans = payment_plans(
    billed_job([cash("03-06", "builder", 200), work("03-06", "painter", 7)]),
    day("03-10"),
  )
  expect plans.map(plan => summary(plan)) == ["short 130", "painter 7"]
}

// A plan supposes that only the owner's checks clear. README.md gives this as a limit.
test "a plan doesn't foresee that someone's older check may clear and displace the owner's" {
  job = job_with([
    work("03-02", "pipes", 30),
    work("03-02", "plumber", 30, includes: 30),
    work("03-03", "builder", 100, includes: 30),
    payment("03-04", "pipes", 30, cleared: "03-11"),
    cash("03-05", "pipes", 30, from: "owner"),
  ])
  expect summary(payment_plans(job, day("03-10"))[0]) == "builder 70"
  expect summary(payment_plans(job, day("03-11"))[0]) == "plumber 30, builder 40 except 30"
}

test "a plan pays once for a delivery, after older work has lapsed" {
  job = job_with([
    work("03-05", "pipes", 20),
    work("05-05", "pipes", 20),
    notice("05-10", "pipes"),
    notice("05-10", "plumber"),
    work("05-20", "plumber", 50, includes: 40),
    work("05-31", "builder", 100, includes: 50),
  ])
  expect summary(payment_plans(job, day("06-02"))[0]) == "pipes 20, plumber 10, builder 70"
}

// A check to the pipe shop goes to its first $30, which is waived, so the plumber still claims $50.
// Its share is its own $20.
fn plan_after_waived_work(more: List<Event>) -> Plan {
  builders_plan(
    more + [
      work("03-01", "pipes", 30),
      unconditional("03-01", "pipes", "03-01"),
      unconditional("03-01", "plumber", "03-01"),
      cash("03-06", "lumber", 80),
    ]
  )
}

test "a check for part of a share excepts the rest of the share, and not of the claim" {
  expect summary(plan_after_waived_work([cash("03-06", "builder", 165)]))
    == "pipes 30, plumber 5 except 15, short 15"
}

test "a hirer that's passed over is asked to waive all but its share, and that's held back" {
  expect summary(plan_after_waived_work([payment("03-06", "plumber", 1)]))
    == "pipes 30, plumber waives on pipes 30 except 20, hold 20, builder 150 except 50"
}

test "a hirer's waiver runs through the cut-off if it has an estimate, and limits that too" {
  plan = plan_after_waived_work([
    cash("03-06", "builder", 170),
    notice("03-02", "plumber", estimate: 500),
  ])
  expect summary(plan) == "pipes 30, plumber waives on pipes 30 except 20, short 40"
  expect plan.steps[1] is :waiver(waiver) and waiver.through == day("03-05")
}

// The plumber has paid for $25 of pipes that its bill leaves out, so it claims $45 and billed $20.
fn plan_with_unbilled_pipes(more: List<Event>) -> Plan {
  job = job_with(
    more + [
      work("03-02", "pipes", 25),
      cash("03-03", "pipes", 25),
      work("03-04", "plumber", 20),
      work("03-05", "builder", 100, includes: 45),
    ]
  )
  payment_plans(job, day("03-10"))[0]
}

test "a joint check is for no more than its payee's bills so far, less what it has been paid" {
  (more, expected) = each<(Event, Str)>(
    (work("03-11", "plumber", 25, includes: 25), "plumber 20 except 25"),
    (cash("03-06", "plumber", 5), "plumber 15 except 25"),
    (payment("03-06", "plumber", 5, from: "owner"), "plumber 15 except 25"),
    (payment("03-06", "plumber", 5, cleared: "03-07", bounced: "03-08"), "plumber 20 except 25"),
    (payment("03-11", "plumber", 5, from: "owner"), "plumber 20 except 25"),
  )
  expect plan_with_unbilled_pipes([more]).steps.map(step => step.summary()) == [expected]
}

test "a party that has been paid all that it billed gets no check, and its claim is held back" {
  expect summary(plan_with_unbilled_pipes([cash("03-06", "plumber", 30)]))
    == "hold 15, builder 85 except 15"
}

// A longer chain, where $10 of the pipes came from a foundry.
fn plan_with_foundry(more: List<Event>) -> Plan {
  job = Job(Records {
    rules: usual_rules(),
    parties: usual_parties() + [Hire { name: "foundry", hired_by: "pipes" }],
    history: more + [
      work("03-02", "foundry", 10),
      work("03-03", "pipes", 30, includes: 10),
      work("03-04", "plumber", 50, includes: 30),
      work("03-05", "builder", 100, includes: 50),
    ],
  })

  payment_plans(job, day("03-10"))[0]
}

test "a claim holds up everyone above it, even past a hirer that has none" {
  plan =
    plan_with_foundry([payment("03-06", "foundry", 1), unconditional("03-06", "pipes", "03-03")])
  expect summary(plan) == "hold 50, builder 50 except 50"
}

test "each hirer's waiver names the last check below it, however far down that is" {
  (paid, expected) = each<(Amount, Str)>(
    (
      90,
      "foundry 10, pipes waives on foundry 10 except 20, plumber waives on foundry 10 except 40",
    ),
    (70, "foundry 10, pipes 20, plumber waives on pipes 20 except 20"),
  )
  plan = plan_with_foundry([
    work("03-01", "foundry", 10),
    unconditional("03-01", "foundry", "03-01"),
    unconditional("03-01", "pipes", "03-01"),
    unconditional("03-01", "plumber", "03-01"),
    cash("03-06", "builder", paid),
  ])
  expect plan.steps.map(step => step.summary()).join(", ") == expected
}
