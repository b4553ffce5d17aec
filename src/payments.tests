import ./helpers { cash, claims, day, job_with, payment, work }

test "a payment counts from the day it clears until the day it bounces" {
  job = job_with([
    work("03-02", "painter", 100),
    payment("03-03", "painter", 60, cleared: "03-05", bounced: "03-09"),
    payment("03-04", "painter", 1),
  ])
  expect claims(job, each("03-04", "03-09")) == "painter 100: 100"
  expect claims(job, each("03-05", "03-08")) == "painter 40: 40"
}

test "paying the contractor leaves the supplier's claim, and new work adds to it" {
  job = job_with([
    work("03-02", "lumber", 80),
    work("03-03", "builder", 120, includes: 80),
    cash("03-04", "builder", 120),
    work("03-05", "builder", 50),
  ])
  expect claims(job, "03-04") == "lumber 80: 80"
  expect claims(job, "03-05") == "builder 50, lumber 80: 130"
}

test "a contractor that pays its supplier is still owed for the supplies" {
  job = job_with([work("03-02", "lumber", 80), cash("03-03", "lumber", 80)])
  expect claims(job, "03-03") == "builder 80: 80"
}

test "a part payment goes to a supplier's work before its contractor's of the same day" {
  job = job_with([
    work("03-02", "builder", 120, includes: 80),
    work("03-02", "lumber", 80),
    cash("03-03", "builder", 60),
  ])
  expect claims(job, "03-03") == "builder 60, lumber 80: 120"
}

test "a deposit goes to later work" {
  job = job_with([
    cash("03-01", "painter", 50),
    work("03-02", "painter", 30),
    work("03-03", "painter", 30),
  ])
  expect claims(job, "03-02") == ": 0"
  expect claims(job, "03-03") == "painter 10: 10"
}

test "a payment that skips levels pays those in between for the same work" {
  history = [work("03-02", "lumber", 80), work("03-03", "pipes", 30)]
  expect claims(job_with(history + [cash("03-04", "pipes", 30, from: "owner")]), "03-04")
    == "builder 80, lumber 80: 80"
  expect claims(job_with(history + [cash("03-04", "pipes", 30, from: "builder")]), "03-04")
    == "builder 110, lumber 80: 110"
}

test "what the owner pays twice comes off the contractor's other work" {
  job = job_with([
    work("03-02", "lumber", 80),
    cash("03-03", "builder", 80),
    work("03-04", "builder", 100),
    cash("03-05", "lumber", 80, from: "owner"),
  ])
  expect claims(job, "03-05") == "builder 20: 20"
}

test "overpaying a supplier doesn't pay the contractor for other work" {
  job = job_with([
    work("03-02", "lumber", 80),
    work("03-02", "builder", 100),
    cash("03-05", "lumber", 500, from: "owner"),
  ])
  expect claims(job, "03-05") == "builder 100: 100"
}

test "a deposit is a surplus from the day it clears until work uses it up" {
  job = job_with([
    payment("03-01", "painter", 50, cleared: "03-02"),
    work("03-03", "painter", 30),
    work("03-04", "painter", 30),
  ])
  (date, cents) = each(("03-01", 0), ("03-02", 5000), ("03-03", 2000), ("03-04", 0))
  expect paid_amounts(job, day(date))[4].surplus_cents == cents
}
