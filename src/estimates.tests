import ./deadlines { CompletionNoticeRule, FilingRule }
import ./helpers {
  cash, completion, completion_notice, conditional, day, final, job_with, notice, payment,
  unconditional, usual_rules, work,
}
import ./records { Event }
import ./standing { Standing }

// The plumber expects its work, with that of the pipe shop, to come to $100.
fn plumbers(more: List<Event>, date: Str, rules: Rules = usual_rules()) -> Estimate {
  job = job_with([notice("03-02", "plumber", estimate: 100)] + more, rules)
  Standing(job, day(date)).accounts[2].estimate else panic("the plumber has given notice")
}

test "what's open is what remains after the work, and anything paid beyond it" {
  history: List<Event> = [
    work("03-03", "pipes", 30),
    work("03-04", "plumber", 50, includes: 30),
    cash("03-05", "plumber", 50),
    cash("03-06", "plumber", 10),
    work("03-09", "plumber", 60),
  ]
  expect plumbers(history, "03-02").open == 100
  expect plumbers(history, "03-03").open == 70
  expect plumbers(history, each("03-04", "03-05")).open == 50
  expect plumbers(history, "03-06").open == 40
  expect plumbers(history, "03-09").open == 0
}

test "deposits too large to add up close an estimate" {
  most = Usd.units(Int.max_value())
  expect plumbers([cash("03-03", "plumber", most), cash("03-04", "plumber", most)], "03-04").open
    == 0
}

test "the cut-off is the job's latest work or completion, or else the report's day" {
  history: List<Event> = [
    work("03-05", "painter", 1),
    completion("03-09"),
    work("03-12", "lumber", 1),
  ]
  expect plumbers(history, "03-04").cut_off == day("03-04")
  expect plumbers(history, "03-08").cut_off == day("03-05")
  expect plumbers(history, "03-11").cut_off == day("03-09")
  expect plumbers(history, "03-20").cut_off == day("03-12")
}

test "each waiver that covers the cut-off limits what's open, until there's newer work" {
  history: List<Event> = [
    work("03-05", "painter", 1),
    unconditional("03-04", "plumber", through: "03-31"),
    unconditional("03-06", "plumber", through: "03-04"),
    unconditional("03-06", "builder", through: "03-06"),
    unconditional("03-07", "plumber", through: "03-05", except: 9),
    unconditional("03-08", "plumber", through: "03-05", except: 20),
    unconditional("03-09", "plumber", through: "03-05"),
    work("03-10", "painter", 1),
  ]
  expect plumbers(history, each("03-06", "03-10")).open == 100
  expect plumbers(history, each("03-07", "03-08")).open == 9
  expect plumbers(history, "03-09").open == 0
}

test "a conditional waiver closes an estimate only while its payment stays cleared" {
  history: List<Event> = [
    completion("03-03"),
    conditional("03-04", "plumber", "03-03", "plumber 03-04"),
    payment("03-04", "plumber", 5, cleared: "03-06", bounced: "03-09"),
  ]
  expect plumbers(history, each("03-05", "03-09")).open == 100
  expect plumbers(history, "03-06").open == 0
}

test "a final waiver limits what's open from the day it's signed, wherever the cut-off moves" {
  (except, open) = each((Amount(0), Amount(0)), (Amount(9), Amount(9)), (Amount(61), Amount(60)))
  history: List<Event> = [
    work("03-03", "plumber", 40),
    final(unconditional("03-05", "plumber", through: "03-03", except)),
    work("03-04", "painter", 1),
    work("03-10", "painter", 1),
    completion("03-12"),
  ]
  expect plumbers(history, "03-04").open == 60
  expect plumbers(history, each("03-05", "03-10", "03-12")).open == open
}

test "a final waiver closes an estimate for good even before the job has any work" {
  expect plumbers([final(unconditional("03-03", "plumber", "03-01"))], "12-31").open == 0
}

test "a conditional final waiver needs its payment to be large enough, and to stay cleared" {
  (stated, open) = each((Amount(5), Amount(0)), (Amount(5.01), Amount(95)))
  history: List<Event> = [
    final(conditional("03-04", "plumber", "03-03", "plumber 03-04", amount: stated)),
    payment("03-04", "plumber", 5, cleared: "03-06", bounced: "03-09"),
    work("03-05", "painter", 1),
  ]
  expect plumbers(history, each("03-05", "03-09")).open == 100
  expect plumbers(history, each("03-06", "03-08")).open == open
}

test "a final waiver closes nobody's estimate but its signer's" {
  waiver = final(unconditional("03-03", each("builder", "pipes", "lumber"), "03-03"))
  expect plumbers([waiver], "03-03").open == 100
}

test "for an estimate that's given after the day of signing, a final waiver is an ordinary one" {
  history: List<Event> = [
    work("03-03", "painter", 1),
    final(unconditional("03-05", "plumber", "03-04")),
    notice("03-05", "plumber", estimate: 120),
    notice("03-06", "plumber"),
    work("03-09", "painter", 1),
  ]
  expect plumbers(history + [notice("03-10", "plumber", estimate: 120)], "03-09").open == 0

  ordered = history + [notice("03-06", "plumber", estimate: 120)]
  expect plumbers(ordered, "03-08").open == 0
  expect plumbers(ordered, "03-09").open == 120
  expect plumbers(ordered + [final(unconditional("03-07", "plumber", "03-07"))], "03-09").open == 0
}

test "the deadline is that for work on the completion day, and an unfinished job has none" {
  rules = Rules {
    filing: FilingRule { days: 10, after: :last_work },
    completion_notice: CompletionNoticeRule { within_days: 5, direct_days: 8, other_days: 2 },
  }

  history: List<Event> = [work("03-02", "plumber", 40), completion("04-06")]
  expect plumbers(history, "04-05", rules) is Estimate { open: 60, deadline: none, .. }
  expect plumbers(history, "04-16", rules).open == 60
  expect plumbers(history, "04-17", rules).open == 0
  expect plumbers(history + [completion_notice("04-07")], "04-07", rules).deadline == day("04-09")
}
