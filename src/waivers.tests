import ./helpers { cash, claims, conditional, final, job_with, payment, unconditional, work }
import ./job { Job }
import ./records { Event }

test "a conditional waiver takes effect when its payment clears, and ends if that bounces" {
  job = job_with([
    work("03-02", "painter", 100),
    conditional("03-03", "painter", "03-02", "painter 03-04"),
    payment("03-04", "painter", 90, cleared: "03-06", bounced: "03-09"),
  ])
  expect claims(job, each("03-03", "03-05", "03-09")) == "painter 100: 100"
  expect claims(job, each("03-06", "03-08")) == ": 0"
}

test "another payment doesn't put a conditional waiver into effect" {
  job = job_with([
    work("03-02", "painter", 100),
    conditional("03-03", "painter", "03-02", each(none, some("painter 03-04"))),
    payment("03-04", "painter", 90),
    cash("03-05", "painter", 10),
  ])
  expect claims(job, "12-31") == "painter 90: 90"
}

test "a waiver that states an amount needs that much from its own payment" {
  (stated, left) =
    each((Amount(89.99), ": 0"), (Amount(90), ": 0"), (Amount(90.01), "painter 5: 5"))
  job = job_with([
    work("03-02", "painter", 100),
    conditional("03-03", "painter", "03-02", "painter 03-04", amount: stated),
    cash("03-04", "painter", 90),
    cash("03-05", "painter", 5),
  ])
  expect claims(job, "03-05") == left
}

// Two deliveries of $100, and a $15 check that pays off neither.
fn sharing_a_check(waivers: List<Event>) -> Job {
  job_with(
    waivers
      + [work("03-02", "painter", 100), work("03-04", "painter", 100), cash("03-05", "painter", 15)]
  )
}

fn for_the_check(signed: Str, through: Str, amount: Amount?) -> Event {
  conditional(signed, "painter", through, "painter 03-05", amount)
}

test "a waiver's payment has to cover the signer's earlier waivers too" {
  (stated, left) = each((Amount(5), ": 0"), (Amount(5.01), "painter 100: 100"))
  job = sharing_a_check([
    for_the_check("03-06", "03-04", stated),
    for_the_check(each("03-03", "03-06"), "03-02", 10),
  ])
  expect claims(job, "03-10") == left
}

test "an earlier waiver counts even if the payment is too small for it" {
  job = sharing_a_check([for_the_check("03-03", "03-02", 16), for_the_check("03-06", "03-04", 1)])
  expect claims(job, "03-10") == "painter 185: 185"
}

test "a waiver isn't earlier if it runs through the same date, or was signed later" {
  (signed, through) = each(("03-03", "03-04"), ("03-06", "03-04"), ("03-07", "03-02"))
  job = sharing_a_check([for_the_check(signed, through, 15), for_the_check("03-06", "03-04", 15)])
  expect claims(job, "03-10") == ": 0"
}

test "a waiver with no amount uses up nothing, and needs nothing to be left" {
  (first, second) = each<(Amount?, Amount?)>((none, 15), (16, none))
  job = sharing_a_check([
    for_the_check("03-03", "03-02", first),
    for_the_check("03-06", "03-04", second),
  ])
  expect claims(job, "03-10") == ": 0"
}

test "waivers that state more in all than an amount can hold are just too large" {
  most = Amount.units(Int.max_value())
  job = sharing_a_check(
    ["03-02", "03-03", "03-04"].map(through => for_the_check("03-06", through, most))
  )
  expect claims(job, "03-10") == "painter 185: 185"
}

test "an unconditional waiver takes effect when it's signed, paid or not" {
  job = job_with([work("03-02", "painter", 100), unconditional("03-05", "painter", "03-02")])
  expect claims(job, "03-04") == "painter 100: 100"
  expect claims(job, "03-05") == ": 0"
}

test "a waiver covers no work after its stated date, or after it was signed" {
  (signed, through) = each(("03-09", "03-02"), ("03-02", "03-09"))
  job = job_with([
    work("03-02", "painter", 100),
    work("03-03", "painter", 7),
    unconditional(signed, "painter", through),
  ])
  expect claims(job, "03-10") == "painter 7: 7"
}

test "a final waiver limits a claim to what it excepts, but covers no later work either" {
  (signed, through) = each(("03-09", "03-02"), ("03-02", "03-09"))
  history = [work("03-02", "painter", 100), final(unconditional(signed, "painter", through, 10))]
  expect claims(job_with(history), "03-10") == "painter 10: 10"
  expect claims(job_with(history + [work("03-03", "painter", 7)]), "03-10") == "painter 17: 17"
}

test "a waiver gives up only the signer's own right" {
  lumber = work("03-02", "lumber", 80)
  expect claims(job_with([lumber, unconditional("03-03", "builder", "03-02")]), "03-03")
    == "lumber 80: 80"
  expect claims(job_with([lumber, unconditional("03-03", "lumber", "03-02")]), "03-03")
    == "builder 80: 80"
}

test "work that's both paid and waived is taken off only once" {
  job = job_with([
    work("03-02", "painter", 100),
    cash("03-03", "painter", 100),
    unconditional("03-03", "painter", "03-02"),
    work("03-04", "painter", 40),
  ])
  expect claims(job, "03-04") == "painter 40: 40"
}

test "retention that a waiver excepts can be claimed until it's paid" {
  job = job_with([
    work("03-02", "builder", 100),
    work("03-03", "lumber", 80),
    cash("03-04", "lumber", 80, from: "owner"),
    cash("03-04", "builder", 90),
    unconditional("03-05", "builder", "03-03", except: 10),
    cash("03-09", "builder", 10),
  ])
  expect claims(job, "03-05") == "builder 10: 10"
  expect claims(job, "03-09") == ": 0"
}

test "a later waiver doesn't bring back what an earlier one released" {
  job = job_with([
    work("03-02", "painter", 100),
    work("03-04", "painter", 5),
    unconditional("03-03", "painter", "03-02"),
    unconditional("03-05", "painter", "03-04", except: 50),
  ])
  expect claims(job, "03-05") == "painter 5: 5"
}
