// Whole reports on conditional waivers, and the checks that they name.

import ./jobs { job_of, june_lumber_job, no_notice_rule, report_on }

test "an old $100 check doesn't put a waiver for $8,000 into effect" {
  entries = `
    {"type": "payment", "id": "oak-12", "date": "2026-05-01",
      "to": "Ridge", "amount": 100, "cleared": "2026-05-04"},
    {"type": "conditional_waiver", "date": "2026-06-29", "party": "Ridge",
      "through": "2026-06-01", "amount": 8000, "payment": "oak-12"}
    `
  expect report_on("07-06", june_lumber_job(entries)) == """
    Exposure on 2026-07-06: $20,000.00, counting each piece of work once

    Who could still file
      Oak    $20,000.00  through 2026-09-24
      Ridge   $7,900.00  through 2026-09-24

    Where the rest went
      Party        Work     Paid  Waived  No notice  Expired
      Oak    $20,000.00        -       -          -        -
      Ridge   $8,000.00  $100.00       -          -        -

    Waivers to collect
      Oak    conditional, through 2026-06-26, in exchange for $20,000.00
      Ridge  conditional, through 2026-06-01, in exchange for $7,900.00

    Final payment
      Oak: $20,000.00 left to pay
        Not safe yet. Ridge could still file for $7,900.00.
        It will be safe on 2026-09-25, or sooner once they're paid or their waivers take effect.

    This covers only the parties that you listed. Before you pay, check that no lien is on record.

    """
}

test "a check for a waiver's amount will do, even if that's less than the work" {
  entries = `
    {"type": "payment", "id": "oak-31", "date": "2026-06-29",
      "to": "Ridge", "amount": 7500, "cleared": "2026-07-01"},
    {"type": "conditional_waiver", "date": "2026-06-29", "party": "Ridge",
      "through": "2026-07-31", "amount": 7500, "payment": "oak-31"}
    `
  expect report_on("07-06", june_lumber_job(entries)) == """
    Exposure on 2026-07-06: $20,000.00, counting each piece of work once

    Who could still file
      Oak  $20,000.00  through 2026-09-24

    Where the rest went
      Party        Work       Paid   Waived  No notice  Expired
      Oak    $20,000.00          -        -          -        -
      Ridge   $8,000.00  $7,500.00  $500.00          -        -

    Waivers to collect
      Oak  conditional, through 2026-06-26, in exchange for $20,000.00

    Final payment
      Oak: $20,000.00 left to pay
        Safe to pay now. Nobody under them could still file.

    This covers only the parties that you listed. Before you pay, check that no lien is on record.

    """
}

test "a check that's a cent short and clears tomorrow is warned of, and meets no waiver" {
  entries = `
    {"type": "payment", "id": "1052", "date": "2026-06-29", "from": "owner",
      "to": "Ridge", "amount": 7999.99, "cleared": "2026-07-07"},
    {"type": "conditional_waiver", "date": "2026-06-29", "party": "Ridge",
      "through": "2026-06-01", "amount": 8000, "payment": "1052"}
    `
  expect report_on("07-06", june_lumber_job(entries)) == """
    Exposure on 2026-07-06: $20,000.00, counting each piece of work once
    Not counted yet: later dates in 1 entry, up to 2026-07-07.

    Who could still file
      Oak    $20,000.00  through 2026-09-24
      Ridge   $8,000.00  through 2026-09-24

    Where the rest went
      Party        Work  Paid  Waived  No notice  Expired
      Oak    $20,000.00     -       -          -        -
      Ridge   $8,000.00     -       -          -        -

    Waivers to collect
      Oak    conditional, through 2026-06-26, in exchange for $20,000.00
      Ridge  conditional, through 2026-06-01, in exchange for $8,000.00

    Final payment
      Oak: $12,000.01 left to pay, if the $7,999.99 that you sent clears
        Not safe yet. Ridge could still file for $8,000.00.
        It will be safe on 2026-09-25, or sooner once they're paid or their waivers take effect.

    This covers only the parties that you listed. Before you pay, check that no lien is on record.

    """
}

test "March's check doesn't put May's waiver into effect too" {
  history = `
    {"type": "delivery", "date": "2026-03-09", "party": "Ridge", "amount": 8000},
    {"type": "payment", "date": "2026-03-27", "id": "oak-1",
      "to": "Ridge", "amount": 8000, "cleared": "2026-03-27"},
    {"type": "conditional_waiver", "date": "2026-03-27", "party": "Ridge",
      "through": "2026-03-09", "payment": "oak-1", "amount": 8000},
    {"type": "delivery", "date": "2026-05-05", "party": "Ridge", "amount": 8000},
    {"type": "conditional_waiver", "date": "2026-05-20", "party": "Ridge",
      "through": "2026-05-05", "payment": "oak-1", "amount": 8000},
    {"type": "work", "date": "2026-05-31", "party": "Oak", "amount": 30000, "includes": 16000},
    {"type": "completion", "date": "2026-05-31"}
    `
  expect report_on("06-02", job_of([:oak, :ridge], history, no_notice_rule)) == """
    Exposure on 2026-06-02: $30,000.00, counting each piece of work once

    Who could still file
      Oak    $30,000.00  through 2026-08-31
      Ridge   $8,000.00  through 2026-08-31

    Where the rest went
      Party        Work       Paid  Waived  No notice  Expired
      Oak    $30,000.00          -       -          -        -
      Ridge  $16,000.00  $8,000.00       -          -        -

    Waivers to collect
      Oak    conditional, through 2026-05-31, in exchange for $30,000.00
      Ridge  conditional, through 2026-05-05, in exchange for $8,000.00

    Final payment
      Oak: $30,000.00 left to pay
        Not safe yet. Ridge could still file for $8,000.00.
        It will be safe on 2026-09-01, or sooner once they're paid or their waivers take effect.

    This covers only the parties that you listed. Before you pay, check that no lien is on record.

    """
}

test "one check meets as many waivers as it's large enough for" {
  history = `
    {"type": "delivery", "date": "2026-03-09", "party": "Ridge", "amount": 3100},
    {"type": "delivery", "date": "2026-04-09", "party": "Ridge", "amount": 5100},
    {"type": "payment", "date": "2026-04-20", "id": "oak-1",
      "to": "Ridge", "amount": 8000, "cleared": "2026-04-20"},
    {"type": "conditional_waiver", "date": "2026-04-20", "party": "Ridge",
      "through": "2026-03-31", "payment": "oak-1", "amount": 3000},
    {"type": "conditional_waiver", "date": "2026-04-20", "party": "Ridge",
      "through": "2026-04-15", "payment": "oak-1", "amount": 5000},
    {"type": "delivery", "date": "2026-05-05", "party": "Ridge", "amount": 700},
    {"type": "conditional_waiver", "date": "2026-05-20", "party": "Ridge",
      "through": "2026-05-05", "payment": "oak-1", "amount": 700},
    {"type": "work", "date": "2026-05-31", "party": "Oak", "amount": 30000, "includes": 8900},
    {"type": "completion", "date": "2026-05-31"}
    `
  expect report_on("06-02", job_of([:oak, :ridge], history, no_notice_rule)) == """
    Exposure on 2026-06-02: $30,000.00, counting each piece of work once

    Who could still file
      Oak    $30,000.00  through 2026-08-31
      Ridge     $700.00  through 2026-08-31

    Where the rest went
      Party        Work       Paid   Waived  No notice  Expired
      Oak    $30,000.00          -        -          -        -
      Ridge   $8,900.00  $8,000.00  $200.00          -        -

    Waivers to collect
      Oak    conditional, through 2026-05-31, in exchange for $30,000.00
      Ridge  conditional, through 2026-05-05, in exchange for $700.00

    Final payment
      Oak: $30,000.00 left to pay
        Not safe yet. Ridge could still file for $700.00.
        It will be safe on 2026-09-01, or sooner once they're paid or their waivers take effect.

    This covers only the parties that you listed. Before you pay, check that no lien is on record.

    """
}
