// Whole reports on estimates, and then on the final waivers that close them.

import ./jobs { estimated_lumber_job, job_of, oaks_own_job, report_on, usual_rules }

test "an estimate on an unfinished job is listed with no deadline, and isn't in the exposure" {
  history = `{"type": "notice", "date": "2026-05-04", "party": "Ridge", "estimate": 8000}`
  expect report_on("07-06", job_of([:oak, :ridge], history)).starts_with("""
    Exposure on 2026-07-06: $0.00, counting each piece of work once

    Who could still file
      None.

    Could also file, by their estimates
      Ridge  $8,000.00  no deadline yet

    Where the rest went
    """)
}

test "a supplier that's known only by its estimate holds up the final payment" {
  entries = `
    {"type": "notice", "date": "2026-05-01", "party": "Oak", "estimate": 50000},
    {"type": "notice", "date": "2026-05-04", "party": "Ridge", "estimate": 12000},
    {"type": "notice", "date": "2026-06-01", "party": "Ridge", "estimate": 7000},
    {"type": "notice", "date": "2026-06-01", "party": "Ridge", "estimate": 8000},
    {"type": "notice", "date": "2026-07-10", "party": "Ridge", "estimate": 20000}
    `
  expect report_on("07-06", oaks_own_job([:oak, :ridge], entries)) == """
    Exposure on 2026-07-06: $30,000.00, counting each piece of work once
    Not counted yet: later dates in 1 entry, up to 2026-07-10.

    Who could still file
      Oak  $30,000.00  through 2026-09-24

    Could also file, by their estimates
      Ridge  $8,000.00  through 2026-09-24

    Where the rest went
      Party        Work  Paid  Waived  No notice  Expired
      Oak    $30,000.00     -       -          -        -
      Ridge           -     -       -          -        -

    Waivers to collect
      Oak    conditional, through 2026-06-26, in exchange for $30,000.00
      Ridge  through 2026-06-26, to close its estimate

    Final payment
      Oak: $30,000.00 left to pay
        Not safe yet. Ridge could still file for $8,000.00.
        It will be safe on 2026-09-25, or sooner once they're paid or their waivers take effect.

    This covers only the parties that you listed. Before you pay, check that no lien is on record.

    """
}

test "estimates shrink by work, deposits and waivers, and are added to the claims" {
  rules = usual_rules.replace("completion", "last_work")
  history = `
    {"type": "notice", "date": "2026-05-04", "party": "Ridge", "estimate": 15000},
    {"type": "delivery", "date": "2026-05-06", "party": "Ridge", "amount": 6000},
    {"type": "payment", "date": "2026-06-01", "id": "1050",
      "to": "Ridge", "from": "owner", "amount": 7000, "cleared": "2026-06-03"},
    {"type": "unconditional_waiver", "date": "2026-06-05", "party": "Ridge",
      "through": "2026-05-31"},
    {"type": "notice", "date": "2026-05-11", "party": "Bay", "estimate": 3000},
    {"type": "notice", "date": "2026-05-11", "party": "Vega", "estimate": 12000},
    {"type": "work", "date": "2026-05-15", "party": "Vega", "amount": 9000, "includes": 0},
    {"type": "unconditional_waiver", "date": "2026-06-29", "party": "Vega",
      "through": "2026-06-26", "except": 900},
    {"type": "work", "date": "2026-06-26", "party": "Oak", "amount": 30000, "includes": 15000},
    {"type": "completion", "date": "2026-06-26"}
    `
  expect report_on("07-06", job_of([:oak, :ridge, :vega, :bay], history, rules)) == """
    Exposure on 2026-07-06: $24,000.00, counting each piece of work once

    Who could still file
      Oak   $24,000.00  through 2026-09-24
      Vega     $900.00  through 2026-08-13

    Could also file, by their estimates
      Ridge  $8,000.00  through 2026-09-24
      Vega     $900.00  through 2026-09-24
      Bay    $3,000.00  through 2026-09-24

    Where the rest went
      Party        Work       Paid     Waived  No notice  Expired
      Oak    $30,000.00  $6,000.00          -          -        -
      Ridge   $6,000.00  $6,000.00          -          -        -
      Vega    $9,000.00          -  $8,100.00          -        -
      Bay             -          -          -          -        -

    Paid beyond the work
      Ridge  $1,000.00

    Waivers to collect
      Oak    unconditional, through 2026-05-06, for $6,000.00 already paid
      Oak    conditional, through 2026-06-26, in exchange for $24,000.00
      Ridge  through 2026-06-26, to close its estimate
      Vega   conditional, through 2026-05-15, in exchange for $900.00
      Vega   through 2026-06-26, to close its estimate
      Bay    through 2026-06-26, to close its estimate

    Final payment
      Oak: $23,000.00 left to pay
        Not safe yet. Ridge, Vega, Bay could still file for $11,900.00.
        It will be safe on 2026-09-25, or sooner once they're paid or their waivers take effect.

    This covers only the parties that you listed. Before you pay, check that no lien is on record.

    """
}

test "a notice of completion shortens the time to file for an estimate" {
  rules =
    usual_rules + `, "completion_notice": {"within_days": 15, "direct_days": 60, "other_days": 30}`
  entries = `
    {"type": "notice", "date": "2026-05-04", "party": "Ridge", "estimate": 8000},
    {"type": "completion_notice", "date": "2026-07-01"}
    `
  expect report_on("08-01", oaks_own_job([:oak, :ridge], entries, rules)) == """
    Exposure on 2026-08-01: $30,000.00, counting each piece of work once

    Who could still file
      Oak  $30,000.00  through 2026-08-31

    Where the rest went
      Party        Work  Paid  Waived  No notice  Expired
      Oak    $30,000.00     -       -          -        -
      Ridge           -     -       -          -        -

    Waivers to collect
      Oak  conditional, through 2026-06-26, in exchange for $30,000.00

    Final payment
      Oak: $30,000.00 left to pay
        Safe to pay now. Nobody under them could still file.

    This covers only the parties that you listed. Before you pay, check that no lien is on record.

    """
}

test "a final waiver keeps an estimate closed through later work and completion" {
  entries = `
    {"type": "payment", "id": "oak-1", "date": "2026-03-27",
      "to": "Ridge", "amount": 14200, "cleared": "2026-03-31"},
    {"type": "unconditional_waiver", "date": "2026-04-02", "party": "Ridge",
      "through": "2026-03-31", "final": true}
    `
  expect report_on("07-06", estimated_lumber_job(entries)) == """
    Exposure on 2026-07-06: $40,000.00, counting each piece of work once

    Who could still file
      Oak  $40,000.00  through 2026-09-24

    Where the rest went
      Party        Work        Paid  Waived  No notice  Expired
      Oak    $40,000.00           -       -          -        -
      Ridge  $14,200.00  $14,200.00       -          -        -

    Waivers to collect
      Oak  conditional, through 2026-06-26, in exchange for $40,000.00

    Final payment
      Oak: $40,000.00 left to pay
        Safe to pay now. Nobody under them could still file.

    This covers only the parties that you listed. Before you pay, check that no lien is on record.

    """
}

test "a final waiver whose check bounced releases nothing" {
  entries = `
    {"type": "payment", "id": "oak-1", "date": "2026-03-27",
      "to": "Ridge", "amount": 14200, "cleared": "2026-03-31", "bounced": "2026-04-03"},
    {"type": "conditional_waiver", "date": "2026-03-27", "party": "Ridge",
      "through": "2026-03-27", "amount": 14200, "payment": "oak-1", "final": true}
    `
  expect report_on("07-06", estimated_lumber_job(entries)) == """
    Exposure on 2026-07-06: $40,000.00, counting each piece of work once

    Who could still file
      Oak    $40,000.00  through 2026-09-24
      Ridge  $14,200.00  through 2026-09-24

    Could also file, by their estimates
      Ridge  $7,800.00  through 2026-09-24

    Where the rest went
      Party        Work  Paid  Waived  No notice  Expired
      Oak    $40,000.00     -       -          -        -
      Ridge  $14,200.00     -       -          -        -

    Waivers to collect
      Oak    conditional, through 2026-06-26, in exchange for $40,000.00
      Ridge  conditional, through 2026-03-09, in exchange for $14,200.00
      Ridge  through 2026-06-26, to close its estimate

    Final payment
      Oak: $40,000.00 left to pay
        Not safe yet. Ridge could still file for $22,000.00.
        It will be safe on 2026-09-25, or sooner once they're paid or their waivers take effect.

    This covers only the parties that you listed. Before you pay, check that no lien is on record.

    """
}

test "what a final waiver excepts stays open" {
  entries = `
    {"type": "notice", "date": "2026-03-06", "party": "Lux", "estimate": 11000},
    {"type": "unconditional_waiver", "date": "2026-04-02", "party": "Lux",
      "through": "2026-03-31", "final": true, "except": 1100}
    `
  expect report_on("07-06", oaks_own_job([:oak, :lux], entries)) == """
    Exposure on 2026-07-06: $30,000.00, counting each piece of work once

    Who could still file
      Oak  $30,000.00  through 2026-09-24

    Could also file, by their estimates
      Lux  $1,100.00  through 2026-09-24

    Where the rest went
      Party        Work  Paid  Waived  No notice  Expired
      Oak    $30,000.00     -       -          -        -
      Lux             -     -       -          -        -

    Waivers to collect
      Oak  conditional, through 2026-06-26, in exchange for $30,000.00
      Lux  through 2026-06-26, to close its estimate

    Final payment
      Oak: $30,000.00 left to pay
        Not safe yet. Lux could still file for $1,100.00.
        It will be safe on 2026-09-25, or sooner once they're paid or their waivers take effect.

    This covers only the parties that you listed. Before you pay, check that no lien is on record.

    """
}

test "an estimate is a new order only if it's given after the day of signing" {
  entries = `
    {"type": "notice", "date": "2026-03-05", "party": "Ridge", "estimate": 22000},
    {"type": "unconditional_waiver", "date": "2026-04-02", "party": "Ridge",
      "through": "2026-03-31", "final": true},
    {"type": "notice", "date": "2026-04-03", "party": "Ridge", "estimate": 3000},
    {"type": "unconditional_waiver", "date": "2026-04-02", "party": "Lux",
      "through": "2026-03-31", "final": true},
    {"type": "notice", "date": "2026-04-02", "party": "Lux", "estimate": 11000}
    `
  expect report_on("07-06", oaks_own_job([:oak, :ridge, :lux], entries)) == """
    Exposure on 2026-07-06: $30,000.00, counting each piece of work once

    Who could still file
      Oak  $30,000.00  through 2026-09-24

    Could also file, by their estimates
      Ridge  $3,000.00  through 2026-09-24

    Where the rest went
      Party        Work  Paid  Waived  No notice  Expired
      Oak    $30,000.00     -       -          -        -
      Ridge           -     -       -          -        -
      Lux             -     -       -          -        -

    Waivers to collect
      Oak    conditional, through 2026-06-26, in exchange for $30,000.00
      Ridge  through 2026-06-26, to close its estimate

    Final payment
      Oak: $30,000.00 left to pay
        Not safe yet. Ridge could still file for $3,000.00.
        It will be safe on 2026-09-25, or sooner once they're paid or their waivers take effect.

    This covers only the parties that you listed. Before you pay, check that no lien is on record.

    """
}

test "a final waiver leaves those that its signer hired their claims and estimates" {
  history = `
    {"type": "notice", "date": "2026-05-04", "party": "Vega", "estimate": 12000},
    {"type": "notice", "date": "2026-05-06", "party": "Bay", "estimate": 3000},
    {"type": "delivery", "date": "2026-05-05", "party": "Bay", "amount": 2000},
    {"type": "work", "date": "2026-05-15", "party": "Vega", "amount": 9000, "includes": 2000},
    {"type": "payment", "id": "oak-3", "date": "2026-05-20",
      "to": "Vega", "amount": 9000, "cleared": "2026-05-22"},
    {"type": "unconditional_waiver", "date": "2026-05-25", "party": "Vega",
      "through": "2026-05-15", "final": true},
    {"type": "work", "date": "2026-06-26", "party": "Oak", "amount": 40000, "includes": 9000},
    {"type": "completion", "date": "2026-06-26"}
    `
  expect report_on("07-06", job_of([:oak, :vega, :bay], history)) == """
    Exposure on 2026-07-06: $40,000.00, counting each piece of work once

    Who could still file
      Oak  $40,000.00  through 2026-09-24
      Bay   $2,000.00  through 2026-09-24

    Could also file, by their estimates
      Bay  $1,000.00  through 2026-09-24

    Where the rest went
      Party        Work       Paid  Waived  No notice  Expired
      Oak    $40,000.00          -       -          -        -
      Vega    $9,000.00  $9,000.00       -          -        -
      Bay     $2,000.00          -       -          -        -

    Waivers to collect
      Oak  conditional, through 2026-06-26, in exchange for $40,000.00
      Bay  conditional, through 2026-05-05, in exchange for $2,000.00
      Bay  through 2026-06-26, to close its estimate

    Final payment
      Oak: $40,000.00 left to pay
        Not safe yet. Bay could still file for $3,000.00.
        It will be safe on 2026-09-25, or sooner once they're paid or their waivers take effect.

    This covers only the parties that you listed. Before you pay, check that no lien is on record.

    """
}
