import ./helpers {
  cash, completion, conditional, day, job_with, payment, short, unconditional, work,
}
import ./records { Event }
import ./report { timeline_report }

// Sums up each change, as in "2026-03-09 builder 50 paid: 80", which ends with the day's exposure.
fn changes_through(history: List<Event>, last: Str) -> List<Text> {
  timeline(job_with(history), day(last)).flat_map(each => each.changes.map(change => {
    causes = change.causes.map(cause => cause.name).join("+")
    "{each.date} {change.party} {short(change.after)} {causes}: {short(each.exposure)}"
  }))
}

test "a job with no history has no timeline" { expect changes_through([], "12-31").is_empty() }

test "rights arise, shrink and expire, even on days when nothing happens" {
  history = [work("03-03", "lumber", 80), cash("03-09", "builder", 30), completion("04-01")]
  expect changes_through(history, "12-31") == [
    "2026-03-03 builder 80 work: 80",
    "2026-03-03 lumber 80 work: 80",
    "2026-03-09 builder 50 paid: 80",
    "2026-03-24 lumber 0 missed_notice: 50",
    "2026-07-01 builder 0 expired: 0",
  ]
  expect changes_through(history, "03-24").size == 4 and changes_through(history, "03-23").size == 3
}

test "a bounced check and later work bring a right back" {
  history = [
    work("03-02", "painter", 100),
    conditional("03-03", "painter", "03-02", "painter 03-04"),
    payment("03-04", "painter", 90, cleared: "03-06", bounced: "03-09"),
    completion("04-01"),
    work("08-03", "painter", 1),
  ]
  expect changes_through(history, "12-31") == [
    "2026-03-02 painter 100 work: 100",
    "2026-03-06 painter 0 paid+waived: 0",
    "2026-03-09 painter 100 unpaid+unwaived: 100",
    "2026-07-01 painter 0 expired: 0",
    "2026-08-03 painter 101 work+revived: 101",
  ]
}

test "new work doesn't hide a waiver or a missed notice of the same day" {
  deliveries = [work("03-03", "lumber", 3000), work("03-24", "lumber", 5000)]
  expect changes_through(deliveries, "03-24").has("2026-03-24 lumber 5000 work+missed_notice: 8000")

  waived = [
    work("03-03", "painter", 3000),
    work("04-01", "painter", 5000),
    unconditional("04-01", "painter", "03-31"),
  ]
  expect changes_through(waived, "04-01").has("2026-04-01 painter 5000 work+waived: 5000")
}

test "a right that lapses is shown even if one of the same size arises that day" {
  weekly = ["03-03", "03-10", "03-17", "03-24"].map(date => work(date, "lumber", 500))
  expect changes_through(weekly, "03-24").has("2026-03-24 lumber 1500 work+missed_notice: 2000")
}

test "a payment for lapsed work isn't given as the reason that a claim changed" {
  late = [
    work("03-03", "lumber", 3000),
    work("04-01", "lumber", 5000),
    cash("04-01", "lumber", 3000),
  ]
  expect changes_through(late, "04-01").has("2026-04-01 lumber 5000 work: 8000")

  bounced = [
    work("03-02", "plumber", 1500),
    work("03-20", "pipes", 1000),
    payment("03-21", "pipes", 1000, from: "builder", cleared: "03-21", bounced: "03-26"),
    cash("03-26", "plumber", 1500),
  ]
  expect changes_through(bounced, "03-26").has("2026-03-26 plumber 1000 unpaid: 2500")
}

test "a right that has run out of time isn't put down to what happens the next day" {
  late = [work("03-03", "painter", 80), completion("04-01"), cash("07-01", "painter", 80)]
  expect changes_through(late, "07-01").last() == "2026-07-01 painter 0 expired: 0"

  // The bounce moves what the waiver excepts from the builder's own work to the lumber.
  bounced = [
    work("03-02", "builder", 10),
    work("03-03", "lumber", 10),
    unconditional("03-03", "builder", "03-03", except: 10),
    payment("03-04", "lumber", 10, from: "owner", cleared: "03-04", bounced: "07-01"),
    completion("04-01"),
  ]
  expect changes_through(bounced, "07-01").last() == "2026-07-01 builder 0 expired: 0"
}

test "a waiver is named even if all that it released came unpaid on the same day" {
  history = [
    work("03-02", "builder", 10),
    work("03-03", "lumber", 10),
    unconditional("03-03", "builder", "03-03", except: 10),
    payment("03-04", "lumber", 10, from: "owner", cleared: "03-04", bounced: "03-09"),
    unconditional("03-09", "builder", "03-03"),
  ]
  expect changes_through(history, "03-09").has("2026-03-09 builder 0 unpaid+waived: 10")
}

test "a claim that rises because a payment moved to lapsed work says so" {
  // The check that replaces the bounced one goes to the plumber's oldest work, which has lapsed.
  history = [
    work("03-02", "plumber", 10),
    work("03-20", "pipes", 10),
    payment("03-21", "pipes", 10, from: "builder", cleared: "03-21", bounced: "03-26"),
    cash("03-26", "plumber", 10),
  ]
  expect changes_through(history, "03-26").has("2026-03-26 plumber 10 moved: 20")
}

test "a day is shown when the exposure changes though no party's total does" {
  // The builder keeps its right to one dollar, which moves from the pipes to the lumber on March 3.
  job = job_with([
    work("03-02", "lumber", 1),
    work("03-02", "pipes", 1),
    payment("03-01", "lumber", 1, from: "owner", cleared: "03-02", bounced: "03-03"),
    cash("03-02", "lumber", 1),
    unconditional("03-02", "builder", "03-02", except: 1),
  ])
  days = timeline(job, day("03-03"))
  expect days[0].exposure == 1
  undone = Change { party: "builder", before: 1, after: 1, causes: [:unpaid] }
  expect days[1..] == [Day { date: day("03-03"), changes: [undone], exposure: 2 }]
  expect timeline_report(job, day("03-03"))
    .ends_with("2026-03-03  builder   $0.00       $1.00  payment undone     $2.00\n")
}
