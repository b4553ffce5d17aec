// Whole plans: how they're laid out, what they hold back, who is passed over, and shares.

import ./jobs {
  estimated_lumber_job, job_of, lumber_and_plumbing_job, no_notice_rule, plan_on, waived_pipes_job,
}

test "a plan pays the deepest first, and holds back for an estimate" {
  history = `
    {"type": "notice", "date": "2026-05-04", "party": "Ridge", "estimate": 8000},
    {"type": "delivery", "date": "2026-05-05", "party": "Bay", "amount": 2350.75},
    {"type": "notice", "date": "2026-05-11", "party": "Bay", "estimate": 3000},
    {"type": "work", "date": "2026-05-15", "party": "Vega", "amount": 9000, "includes": 2350.75},
    {"type": "notice", "date": "2026-05-18", "party": "Vega"},
    {"type": "work", "date": "2026-06-26", "party": "Oak", "amount": 30000, "includes": 9000},
    {"type": "completion", "date": "2026-06-26"}
    `
  expect plan_on("07-06", job_of([:oak, :ridge, :vega, :bay], history)) == """
    Checks to write on 2026-07-06

    Oak: $30,000.00 left to pay
      Joint check to Bay: $2,350.75, for a conditional waiver through 2026-06-26
      Joint check to Vega: $6,649.25, for a conditional waiver through 2026-05-15
      Hold back $8,000.00 for Ridge
      Check to Oak: $13,000.00, for a conditional waiver through 2026-06-26, except $8,000.00

    This covers only the parties that you listed. Before you pay, check that no lien is on record.

    """
}

test "a plan with no contractors says so" {
  expect plan_on("07-06", job_of([], "")) == """
    Checks to write on 2026-07-06

    None.

    This covers only the parties that you listed. Before you pay, check that no lien is on record.

    """
}

test "two contractors each have a plan, however their parties are listed" {
  history = `
    {"type": "delivery", "date": "2026-05-05", "party": "Bay", "amount": 2000},
    {"type": "work", "date": "2026-05-20", "party": "Vega", "amount": 3000, "includes": 2000},
    {"type": "delivery", "date": "2026-05-06", "party": "Ash", "amount": 700},
    {"type": "work", "date": "2026-05-21", "party": "Fir", "amount": 1700, "includes": 700},
    {"type": "delivery", "date": "2026-05-07", "party": "Ridge", "amount": 4000},
    {"type": "work", "date": "2026-05-31", "party": "Oak", "amount": 10000, "includes": 7000},
    {"type": "work", "date": "2026-05-30", "party": "Elm", "amount": 2700, "includes": 1700},
    {"type": "payment", "date": "2026-06-01", "id": "1",
      "to": "Elm", "amount": 1500, "cleared": "2026-06-01"},
    {"type": "completion", "date": "2026-05-31"}
    `
  job = job_of([:oak, :elm, :fir, :vega, :ash, :bay, :ridge], history, no_notice_rule)
  expect plan_on("06-02", job) == """
    Checks to write on 2026-06-02

    Oak: $10,000.00 left to pay
      Joint check to Bay: $2,000.00, for a conditional waiver through 2026-05-05
      Joint check to Vega: $1,000.00, for a conditional waiver through 2026-05-20
      Joint check to Ridge: $4,000.00, for a conditional waiver through 2026-05-07
      Check to Oak: $3,000.00, for a conditional waiver through 2026-05-31

    Elm: $1,200.00 left to pay
      Joint check to Ash: $700.00, for a conditional waiver through 2026-05-06
      Joint check to Fir: $500.00, for a conditional waiver through 2026-05-21, except $500.00
      Short by $500.00 for Fir

    This covers only the parties that you listed. Before you pay, check that no lien is on record.

    """
}

test "an unfinished job has a plan, and a check for a whole claim excepts nothing" {
  history = `
    {"type": "delivery", "date": "2026-03-02", "party": "Ridge", "amount": 4000},
    {"type": "delivery", "date": "2026-05-04", "party": "Ridge", "amount": 3000},
    {"type": "notice", "date": "2026-05-06", "party": "Ridge"},
    {"type": "work", "date": "2026-04-30", "party": "Oak", "amount": 12000, "includes": 4000}
    `
  expect plan_on("05-11", job_of([:oak, :ridge], history)) == """
    Checks to write on 2026-05-11

    Oak: $12,000.00 left to pay
      Their bills leave out $3,000.00 of the work below them.
      Joint check to Ridge: $3,000.00, for a conditional waiver through 2026-05-04
      Check to Oak: $9,000.00, for a conditional waiver through 2026-05-04, except $3,000.00

    This covers only the parties that you listed. Before you pay, check that no lien is on record.

    """
}

test "a plan says how far short the money falls" {
  entries = `
    {"type": "payment", "date": "2026-06-29", "id": "1060",
      "to": "Oak", "amount": 20000, "cleared": "2026-07-01"}
    `
  expect plan_on("07-06", lumber_and_plumbing_job(entries)) == """
    Checks to write on 2026-07-06

    Oak: $10,000.00 left to pay
      Joint check to Bay: $2,500.00, for a conditional waiver through 2026-05-05
      Joint check to Ridge: $7,500.00, for a conditional waiver through 2026-05-04, except $500.00
      Short by $7,000.00 for Ridge, Vega

    This covers only the parties that you listed. Before you pay, check that no lien is on record.

    """
}

test "a plan can both hold back and fall short, and has no line for $0.00" {
  history = `
    {"type": "notice", "date": "2026-05-04", "party": "Ridge", "estimate": 8000},
    {"type": "work", "date": "2026-06-26", "party": "Oak", "amount": 500, "includes": 0}
    `
  expect plan_on("07-06", job_of([:oak, :ridge], history)).contains("""
    Oak: $500.00 left to pay
      Hold back $500.00 for Ridge
      Short by $7,500.00 for Ridge

    This covers
    """)
  expect plan_on("05-01", job_of([:oak, :ridge], history))
    .contains("\n\nOak: $0.00 left to pay\n\n")
}

test "a shortfall of more than an amount can hold is shown to the cent" {
  history = `
    {"type": "notice", "date": "2026-05-01", "party": "Ridge", "estimate": 90000000000000000},
    {"type": "notice", "date": "2026-05-01", "party": "Vega", "estimate": 90000000000000000},
    {"type": "work", "date": "2026-05-31", "party": "Oak", "amount": 10000, "includes": 0},
    {"type": "completion", "date": "2026-05-31"}
    `
  expect plan_on("06-02", job_of([:oak, :ridge, :vega], history, no_notice_rule)) == """
    Checks to write on 2026-06-02

    Oak: $10,000.00 left to pay
      Hold back $10,000.00 for Ridge, Vega
      Short by $179,999,999,999,990,000.00 for Ridge, Vega

    This covers only the parties that you listed. Before you pay, check that no lien is on record.

    """
}

test "a plan holds back for an ordinary waiver's estimate, and not for a final one's" {
  history = `
    {"type": "notice", "date": "2026-03-05", "party": "Ridge", "estimate": 22000},
    {"type": "delivery", "date": "2026-03-09", "party": "Ridge", "amount": 14200},
    {"type": "notice", "date": "2026-03-06", "party": "Lux", "estimate": 11000},
    {"type": "work", "date": "2026-03-20", "party": "Lux", "amount": 9000},
    {"type": "payment", "id": "oak-1", "date": "2026-03-27",
      "to": "Ridge", "amount": 14200, "cleared": "2026-03-31"},
    {"type": "payment", "id": "oak-2", "date": "2026-03-27",
      "to": "Lux", "amount": 9000, "cleared": "2026-03-31"},
    {"type": "conditional_waiver", "date": "2026-03-27", "party": "Ridge",
      "through": "2026-03-27", "amount": 14200, "payment": "oak-1", "final": true},
    {"type": "conditional_waiver", "date": "2026-03-27", "party": "Lux",
      "through": "2026-03-27", "amount": 9000, "payment": "oak-2", "final": false},
    {"type": "work", "date": "2026-05-31", "party": "Oak", "amount": 40000, "includes": 23200}
    `
  expect plan_on("06-02", job_of([:oak, :ridge, :lux], history)) == """
    Checks to write on 2026-06-02

    Oak: $40,000.00 left to pay
      Hold back $2,000.00 for Lux
      Check to Oak: $38,000.00, for a conditional waiver through 2026-05-31, except $2,000.00

    This covers only the parties that you listed. Before you pay, check that no lien is on record.

    """
}

test "a plan counts on a final waiver that waits for the owner's own check" {
  entries = `
    {"type": "payment", "id": "1050", "date": "2026-07-02",
      "to": "Ridge", "amount": 14200, "from": "owner"},
    {"type": "conditional_waiver", "date": "2026-07-02", "party": "Ridge",
      "through": "2026-03-31", "amount": 14200, "payment": "1050", "final": true}
    `
  expect plan_on("07-06", estimated_lumber_job(entries)) == """
    Checks to write on 2026-07-06

    Oak: $25,800.00 left to pay, if the $14,200.00 that you sent clears
      Check to Oak: $25,800.00, for a conditional waiver through 2026-06-26

    This covers only the parties that you listed. Before you pay, check that no lien is on record.

    """
}

test "a plan counts on the owner's uncleared check, and on nobody else's" {
  entries = `
    {"type": "work", "date": "2026-06-20", "party": "Elm", "amount": 1800},
    {"type": "payment", "date": "2026-07-01", "id": "1061",
      "to": "Ridge", "from": "owner", "amount": 5000, "cleared": "2026-07-08"},
    {"type": "payment", "date": "2026-07-02", "id": "oak-93",
      "to": "Bay", "from": "Oak", "amount": 2500}
    `
  expect plan_on("07-06", lumber_and_plumbing_job(entries, more_parties: [:elm])) == """
    Checks to write on 2026-07-06
    Not counted yet: later dates in 1 entry, up to 2026-07-08.

    Oak: $25,000.00 left to pay, if the $5,000.00 that you sent clears
      Joint check to Ridge: $3,000.00, for a conditional waiver through 2026-05-04
      Hold back $9,000.00 for Vega, Bay
      Check to Oak: $13,000.00, for a conditional waiver through 2026-06-26, except $9,000.00

    Elm: $1,800.00 left to pay
      Check to Elm: $1,800.00, for a conditional waiver through 2026-06-20

    This covers only the parties that you listed. Before you pay, check that no lien is on record.

    """
}

test "a supplier's money is held back, and doesn't go to its hirer" {
  history = `
    {"type": "delivery", "date": "2026-05-05", "party": "Bay", "amount": 2000},
    {"type": "work", "date": "2026-05-20", "party": "Vega", "amount": 3000, "includes": 2000},
    {"type": "payment", "date": "2026-05-25", "id": "v1", "to": "Bay", "amount": 100},
    {"type": "work", "date": "2026-05-31", "party": "Oak", "amount": 10000, "includes": 3000},
    {"type": "completion", "date": "2026-05-31"},
    {"type": "payment", "date": "2026-06-01", "id": "1",
      "to": "Oak", "amount": 7000, "cleared": "2026-06-01"}
    `
  expect plan_on("06-02", job_of([:oak, :vega, :bay], history, no_notice_rule)) == """
    Checks to write on 2026-06-02

    Oak: $3,000.00 left to pay
      Hold back $3,000.00 for Vega, Bay

    This covers only the parties that you listed. Before you pay, check that no lien is on record.

    """
}

test "a supplier that's passed over, but has no claim, doesn't hold up its hirer" {
  history = `
    {"type": "delivery", "date": "2026-04-05", "party": "Bay", "amount": 500},
    {"type": "payment", "date": "2026-04-20", "id": "v1", "to": "Bay", "amount": 500},
    {"type": "unconditional_waiver", "date": "2026-04-20", "party": "Bay", "through": "2026-04-05"},
    {"type": "work", "date": "2026-04-30", "party": "Vega", "amount": 1500, "includes": 500},
    {"type": "delivery", "date": "2026-05-05", "party": "Moss", "amount": 2000},
    {"type": "work", "date": "2026-05-31", "party": "Oak", "amount": 10000, "includes": 3500},
    {"type": "completion", "date": "2026-05-31"}
    `
  expect plan_on("06-02", job_of([:oak, :vega, :bay, :moss], history, no_notice_rule)) == """
    Checks to write on 2026-06-02

    Oak: $10,000.00 left to pay
      Joint check to Moss: $2,000.00, for a conditional waiver through 2026-05-05
      Joint check to Vega: $1,500.00, for a conditional waiver through 2026-05-05
      Check to Oak: $6,500.00, for a conditional waiver through 2026-05-31

    This covers only the parties that you listed. Before you pay, check that no lien is on record.

    """
}

test "a plan pays once for a delivery, after older work was waived" {
  expect plan_on("06-02", waived_pipes_job()) == """
    Checks to write on 2026-06-02

    Oak: $10,000.00 left to pay
      Joint check to Bay: $2,000.00, for a conditional waiver through 2026-05-05
      Joint check to Vega: $1,000.00, for a conditional waiver through 2026-05-20
      Check to Oak: $7,000.00, for a conditional waiver through 2026-05-31

    This covers only the parties that you listed. Before you pay, check that no lien is on record.

    """
}

test "a hirer that the money doesn't reach is asked to waive all but its share" {
  entries = `
    {"type": "payment", "date": "2026-06-01", "id": "1",
      "to": "Oak", "amount": 8000, "cleared": "2026-06-01"}
    `
  expect plan_on("06-02", waived_pipes_job(entries)) == """
    Checks to write on 2026-06-02

    Oak: $2,000.00 left to pay
      Joint check to Bay: $2,000.00, for a conditional waiver through 2026-05-05
      Waiver from Vega: conditional on the joint check to Bay, through 2026-05-20, except $1,000.00
      Short by $1,000.00 for Vega

    This covers only the parties that you listed. Before you pay, check that no lien is on record.

    """
}

test "two hirers' waivers can name one joint check" {
  history = `
    {"type": "delivery", "date": "2026-03-05", "party": "Cole", "amount": 1000},
    {"type": "unconditional_waiver", "date": "2026-04-10", "party": "Cole",
      "through": "2026-03-31"},
    {"type": "unconditional_waiver", "date": "2026-04-10", "party": "Bay", "through": "2026-03-31"},
    {"type": "unconditional_waiver", "date": "2026-04-10", "party": "Vega",
      "through": "2026-03-31"},
    {"type": "delivery", "date": "2026-05-05", "party": "Cole", "amount": 1000},
    {"type": "work", "date": "2026-05-10", "party": "Bay", "amount": 2500, "includes": 2000},
    {"type": "work", "date": "2026-05-20", "party": "Vega", "amount": 4500, "includes": 2500},
    {"type": "work", "date": "2026-05-31", "party": "Oak", "amount": 10000, "includes": 4500},
    {"type": "completion", "date": "2026-05-31"},
    {"type": "payment", "date": "2026-06-01", "id": "1",
      "to": "Oak", "amount": 9000, "cleared": "2026-06-01"}
    `
  expect plan_on("06-02", job_of([:oak, :vega, :bay, :cole], history, no_notice_rule)) == """
    Checks to write on 2026-06-02

    Oak: $1,000.00 left to pay
      Joint check to Cole: $1,000.00, for a conditional waiver through 2026-05-05
      Waiver from Bay: conditional on the joint check to Cole, through 2026-05-10, except $500.00
      Waiver from Vega: conditional on the joint check to Cole, through 2026-05-20, except $2,500.00
      Short by $2,500.00 for Vega, Bay

    This covers only the parties that you listed. Before you pay, check that no lien is on record.

    """
}

test "a plan pays once for the delivery that a waiver excepts" {
  history = `
    {"type": "work", "date": "2026-05-01", "party": "Vega", "amount": 3000, "includes": 0},
    {"type": "delivery", "date": "2026-05-05", "party": "Bay", "amount": 2000},
    {"type": "payment", "date": "2026-05-10", "id": "oak-7",
      "to": "Vega", "amount": 3000, "cleared": "2026-05-10", "bounced": "2026-05-15"},
    {"type": "unconditional_waiver", "date": "2026-05-10", "party": "Vega",
      "through": "2026-05-05", "except": 2000},
    {"type": "work", "date": "2026-05-31", "party": "Oak", "amount": 10000, "includes": 5000},
    {"type": "completion", "date": "2026-05-31"}
    `
  expect plan_on("06-02", job_of([:oak, :vega, :bay], history, no_notice_rule)) == """
    Checks to write on 2026-06-02

    Oak: $10,000.00 left to pay
      Joint check to Bay: $2,000.00, for a conditional waiver through 2026-05-05
      Waiver from Vega: conditional on the joint check to Bay, through 2026-05-05
      Check to Oak: $8,000.00, for a conditional waiver through 2026-05-31

    This covers only the parties that you listed. Before you pay, check that no lien is on record.

    """
}

test "a joint check is for no more than its payee billed" {
  history = `
    {"type": "delivery", "date": "2026-05-05", "party": "Bay", "amount": 2000},
    {"type": "payment", "date": "2026-05-15", "id": "v1",
      "to": "Bay", "amount": 2000, "cleared": "2026-05-15"},
    {"type": "work", "date": "2026-05-20", "party": "Vega", "amount": 9000, "includes": 0},
    {"type": "work", "date": "2026-05-31", "party": "Oak", "amount": 20000, "includes": 9000},
    {"type": "completion", "date": "2026-05-31"}
    `
  expect plan_on("06-02", job_of([:oak, :vega, :bay], history, no_notice_rule)) == """
    Checks to write on 2026-06-02

    Oak: $20,000.00 left to pay
      Their bills leave out $2,000.00 of the work below them.
      Joint check to Vega: $9,000.00, for a conditional waiver through 2026-05-20, except $2,000.00
      Hold back $2,000.00 for Vega
      Check to Oak: $9,000.00, for a conditional waiver through 2026-05-31, except $4,000.00

    This covers only the parties that you listed. Before you pay, check that no lien is on record.

    """
}

test "the owner's uncleared check meets just one waiver, and a party with no bill gets none" {
  history = `
    {"type": "delivery", "date": "2026-05-05", "party": "Bay", "amount": 2000},
    {"type": "payment", "date": "2026-05-15", "id": "v1",
      "to": "Bay", "amount": 2000, "cleared": "2026-05-15"},
    {"type": "delivery", "date": "2026-03-09", "party": "Ridge", "amount": 3000},
    {"type": "delivery", "date": "2026-05-05", "party": "Ridge", "amount": 3000},
    {"type": "payment", "date": "2026-06-01", "id": "1050",
      "to": "Ridge", "amount": 2900, "from": "owner"},
    {"type": "conditional_waiver", "date": "2026-06-01", "party": "Ridge",
      "through": "2026-03-31", "payment": "1050", "amount": 2900},
    {"type": "conditional_waiver", "date": "2026-06-01", "party": "Ridge",
      "through": "2026-05-05", "payment": "1050", "amount": 2900},
    {"type": "work", "date": "2026-05-31", "party": "Oak", "amount": 20000, "includes": 8000},
    {"type": "completion", "date": "2026-05-31"}
    `
  expect plan_on("06-02", job_of([:oak, :ridge, :vega, :bay], history, no_notice_rule)) == """
    Checks to write on 2026-06-02

    Oak: $17,100.00 left to pay, if the $2,900.00 that you sent clears
      Joint check to Ridge: $3,000.00, for a conditional waiver through 2026-05-05
      Hold back $2,000.00 for Vega
      Check to Oak: $12,100.00, for a conditional waiver through 2026-05-31, except $2,000.00

    This covers only the parties that you listed. Before you pay, check that no lien is on record.

    """
}
