import ./helpers {
  cash, completion, conditional, day, final, job_with, notice, payment, short, unconditional, work,
}
import ./records { Event }

fn to_collect(history: List<Event>, date: Str) -> List<Text> {
  waivers_to_collect(job_with(history), day(date))
    .map(request => "{request.party} {request.kind.name} {request.through} {short(request.amount)}")
}

test "paid work needs an unconditional waiver, and unpaid work a conditional one" {
  history = [work("03-02", "lumber", 80), work("03-04", "lumber", 5), cash("03-05", "lumber", 82)]
  expect to_collect(history, "03-05") == [
    "builder conditional 2026-03-04 85",
    "lumber unconditional 2026-03-02 80",
    "lumber conditional 2026-03-04 3",
  ]
}

test "no unconditional waiver is asked for a day whose work is partly unpaid" {
  history = [work("03-02", "painter", 5), work("03-02", "painter", 80), cash("03-05", "painter", 5)]
  expect to_collect(history, "03-05") == ["painter conditional 2026-03-02 80"]
}

test "a conditional waiver is waited for, then done with, and asked for again after a bounce" {
  history = [
    work("03-02", "painter", 80),
    conditional("03-03", "painter", "03-02", "painter 03-04"),
    payment("03-04", "painter", 80, cleared: "03-06", bounced: "03-09"),
  ]
  expect to_collect(history, each("03-02", "03-09")) == ["painter conditional 2026-03-02 80"]
  expect to_collect(history, each("03-03", "03-05")) == ["painter already_signed 2026-03-02 80"]
  expect to_collect(history, "03-06").is_empty()
}

test "a waiver stops counting as signed on the day that too small a check is sent" {
  history = [
    work("03-02", "painter", 80),
    conditional("03-03", "painter", "03-02", "painter 03-04", amount: 80),
    payment("03-04", "painter", 79.99, cleared: "03-06"),
  ]
  expect to_collect(history, "03-03") == ["painter already_signed 2026-03-02 80"]
  expect to_collect(history, "03-04") == ["painter conditional 2026-03-02 80"]
  expect to_collect(history, "03-06") == ["painter conditional 2026-03-02 0.01"]
}

test "a signed waiver that stops short of the last work isn't enough" {
  history = [
    work("03-02", "painter", 80),
    conditional("03-03", "painter", "03-02", none),
    work("03-04", "painter", 5),
  ]
  expect to_collect(history, "03-03") == ["painter already_signed 2026-03-02 80"]
  expect to_collect(history, "03-04") == ["painter conditional 2026-03-04 85"]
}

test "a waiver that was signed before the last work isn't enough, whatever date it states" {
  history = [
    work("03-02", "painter", 80),
    conditional("03-05", "painter", "03-31", none),
    work("03-09", "painter", 5),
  ]
  expect to_collect(history, "03-08") == ["painter already_signed 2026-03-02 80"]
  expect to_collect(history, "03-09") == ["painter conditional 2026-03-09 85"]
}

test "retention needs a waiver of its own" {
  history = [
    work("03-02", "painter", 50),
    work("03-03", "painter", 50),
    cash("03-04", "painter", 90),
    unconditional("03-04", "painter", "03-03", except: 10),
    cash("03-09", "painter", 10),
  ]
  expect to_collect(history, "03-04") == ["painter conditional 2026-03-03 10"]
  expect to_collect(history, "03-09") == ["painter unconditional 2026-03-03 100"]

  // Later work doesn't make the old waiver enough again.
  expect to_collect(history + [work("03-10", "painter", 5)], "03-10")
    == ["painter unconditional 2026-03-03 100", "painter conditional 2026-03-10 5"]
}

test "nothing is asked of a party that's too late to file" {
  history = [work("03-03", "lumber", 80), cash("03-04", "lumber", 80), completion("04-01")]
  expect to_collect(history, "03-24") == ["builder conditional 2026-03-03 80"]
  expect to_collect(history, "07-01").is_empty()
}

test "an open estimate ends a party's waivers, and a waiver through the cut-off closes it" {
  history = [
    notice("03-02", "lumber", estimate: 100),
    work("03-02", "lumber", 80),
    work("03-04", "builder", 5),
    unconditional("03-05", "builder", "03-04"),
    unconditional("03-06", "lumber", "03-04"),
  ]
  expect to_collect(history, "03-05")
    == ["lumber conditional 2026-03-02 80", "lumber estimate 2026-03-04 20"]
  expect to_collect(history, "03-06").is_empty()
}

test "after a final waiver, a supplier is asked only about a later delivery" {
  history = [
    notice("03-02", "lumber", estimate: 100),
    work("03-02", "lumber", 80),
    cash("03-03", "lumber", 80, from: "owner"),
    final(unconditional("03-04", "lumber", "03-03")),
    work("03-05", "builder", 5),
    work("03-09", "lumber", 7),
    unconditional("03-05", "builder", "03-05"),
  ]
  expect to_collect(history, "03-08").is_empty()
  expect to_collect(history, "03-09")
    == ["builder conditional 2026-03-09 7", "lumber conditional 2026-03-09 7"]
}
