// Whole reports on estimates, and then on the final waivers that close them.

import ../helpers { day }
import ../report { status_report }
import ./jobs { job_of, oak_and_ridge, report_on_july_6, usual_rules, with_plumbing }

test "an estimate on an unfinished job is listed with no deadline, and isn't in the exposure" {
  history = `{"type": "notice", "date": "2026-05-04", "party": "Ridge Lumber", "estimate": 8000}`
  expect report_on_july_6(history).starts_with("""
    Exposure on 2026-07-06: $0.00, counting each piece of work once

    Who could still file
      None.

    Could also file, by their estimates
      Ridge Lumber  $8,000.00  no deadline yet

    Where the rest went
    """)
}

test "a supplier that's known only by its estimate holds up the final payment" {
  history = `
    {"type": "notice", "date": "2026-05-01", "party": "Oak Builders", "estimate": 50000},
    {"type": "notice", "date": "2026-05-04", "party": "Ridge Lumber", "estimate": 12000},
    {"type": "notice", "date": "2026-06-01", "party": "Ridge Lumber", "estimate": 7000},
    {"type": "notice", "date": "2026-06-01", "party": "Ridge Lumber", "estimate": 8000},
    {"type": "notice", "date": "2026-07-10", "party": "Ridge Lumber", "estimate": 20000},
    {"type": "work", "date": "2026-06-26", "party": "Oak Builders", "amount": 30000, "includes": 0},
    {"type": "completion", "date": "2026-06-26"}
    `
  expect report_on_july_6(history) == """
    Exposure on 2026-07-06: $30,000.00, counting each piece of work once
    Not counted yet: later dates in 1 entry, up to 2026-07-10.

    Who could still file
      Oak Builders  $30,000.00  through 2026-09-24

    Could also file, by their estimates
      Ridge Lumber  $8,000.00  through 2026-09-24

    Where the rest went
      Party               Work  Paid  Waived  No notice  Expired
      Oak Builders  $30,000.00     -       -          -        -
      Ridge Lumber           -     -       -          -        -

    Waivers to collect
      Oak Builders  conditional, through 2026-06-26, in exchange for $30,000.00
      Ridge Lumber  through 2026-06-26, to close its estimate

    Final payment
      Oak Builders: $30,000.00 left to pay
        Not safe yet. Ridge Lumber could still file for $8,000.00.
        It will be safe on 2026-09-25, or sooner once they're paid or their waivers take effect.

    This covers only the parties that you listed. Before you pay, check that no lien is on record.

    """
}

test "estimates shrink by work, deposits and waivers, and are added to the claims" {
  rules = usual_rules.replace("completion", "last_work")
  history = `
    {"type": "notice", "date": "2026-05-04", "party": "Ridge Lumber", "estimate": 15000},
    {"type": "delivery", "date": "2026-05-06", "party": "Ridge Lumber", "amount": 6000},
    {"type": "payment", "date": "2026-06-01", "id": "1050",
      "to": "Ridge Lumber", "from": "owner", "amount": 7000, "cleared": "2026-06-03"},
    {"type": "unconditional_waiver", "date": "2026-06-05", "party": "Ridge Lumber",
      "through": "2026-05-31"},
    {"type": "notice", "date": "2026-05-11", "party": "Bay Pipe", "estimate": 3000},
    {"type": "notice", "date": "2026-05-11", "party": "Vega Plumbing", "estimate": 12000},
    {"type": "work", "date": "2026-05-15", "party": "Vega Plumbing", "amount": 9000, "includes": 0},
    {"type": "unconditional_waiver", "date": "2026-06-29", "party": "Vega Plumbing",
      "through": "2026-06-26", "except": 900},
    {"type": "work", "date": "2026-06-26", "party": "Oak Builders",
      "amount": 30000, "includes": 15000},
    {"type": "completion", "date": "2026-06-26"}
    `
  expect status_report(job_of(history, with_plumbing, rules), day("07-06")) == """
    Exposure on 2026-07-06: $24,000.00, counting each piece of work once

    Who could still file
      Oak Builders   $24,000.00  through 2026-09-24
      Vega Plumbing     $900.00  through 2026-08-13

    Could also file, by their estimates
      Ridge Lumber   $8,000.00  through 2026-09-24
      Vega Plumbing    $900.00  through 2026-09-24
      Bay Pipe       $3,000.00  through 2026-09-24

    Where the rest went
      Party                Work       Paid     Waived  No notice  Expired
      Oak Builders   $30,000.00  $6,000.00          -          -        -
      Ridge Lumber    $6,000.00  $6,000.00          -          -        -
      Vega Plumbing   $9,000.00          -  $8,100.00          -        -
      Bay Pipe                -          -          -          -        -

    Paid beyond the work
      Ridge Lumber  $1,000.00

    Waivers to collect
      Oak Builders   unconditional, through 2026-05-06, for $6,000.00 already paid
      Oak Builders   conditional, through 2026-06-26, in exchange for $24,000.00
      Ridge Lumber   through 2026-06-26, to close its estimate
      Vega Plumbing  conditional, through 2026-05-15, in exchange for $900.00
      Vega Plumbing  through 2026-06-26, to close its estimate
      Bay Pipe       through 2026-06-26, to close its estimate

    Final payment
      Oak Builders: $23,000.00 left to pay
        Not safe yet. Ridge Lumber, Vega Plumbing, Bay Pipe could still file for $11,900.00.
        It will be safe on 2026-09-25, or sooner once they're paid or their waivers take effect.

    This covers only the parties that you listed. Before you pay, check that no lien is on record.

    """
}

test "a notice of completion shortens the time to file for an estimate" {
  rules =
    usual_rules + `, "completion_notice": {"within_days": 15, "direct_days": 60, "other_days": 30}`
  history = `
    {"type": "notice", "date": "2026-05-04", "party": "Ridge Lumber", "estimate": 8000},
    {"type": "work", "date": "2026-06-26", "party": "Oak Builders", "amount": 30000, "includes": 0},
    {"type": "completion", "date": "2026-06-26"},
    {"type": "completion_notice", "date": "2026-07-01"}
    `
  expect status_report(job_of(history, oak_and_ridge, rules), day("08-01")) == """
    Exposure on 2026-08-01: $30,000.00, counting each piece of work once

    Who could still file
      Oak Builders  $30,000.00  through 2026-08-31

    Where the rest went
      Party               Work  Paid  Waived  No notice  Expired
      Oak Builders  $30,000.00     -       -          -        -
      Ridge Lumber           -     -       -          -        -

    Waivers to collect
      Oak Builders  conditional, through 2026-06-26, in exchange for $30,000.00

    Final payment
      Oak Builders: $30,000.00 left to pay
        Safe to pay now. Nobody under them could still file.

    This covers only the parties that you listed. Before you pay, check that no lien is on record.

    """
}

test "a final waiver keeps an estimate closed through later work and completion" {
  history = `
    {"type": "notice", "date": "2026-03-05", "party": "Ridge Lumber", "estimate": 22000},
    {"type": "delivery", "date": "2026-03-09", "party": "Ridge Lumber", "amount": 14200},
    {"type": "payment", "id": "oak-1", "date": "2026-03-27",
      "to": "Ridge Lumber", "amount": 14200, "cleared": "2026-03-31"},
    {"type": "unconditional_waiver", "date": "2026-04-02", "party": "Ridge Lumber",
      "through": "2026-03-31", "final": true},
    {"type": "work", "date": "2026-06-26", "party": "Oak Builders",
      "amount": 40000, "includes": 14200},
    {"type": "completion", "date": "2026-06-26"}
    `
  expect report_on_july_6(history) == """
    Exposure on 2026-07-06: $40,000.00, counting each piece of work once

    Who could still file
      Oak Builders  $40,000.00  through 2026-09-24

    Where the rest went
      Party               Work        Paid  Waived  No notice  Expired
      Oak Builders  $40,000.00           -       -          -        -
      Ridge Lumber  $14,200.00  $14,200.00       -          -        -

    Waivers to collect
      Oak Builders  conditional, through 2026-06-26, in exchange for $40,000.00

    Final payment
      Oak Builders: $40,000.00 left to pay
        Safe to pay now. Nobody under them could still file.

    This covers only the parties that you listed. Before you pay, check that no lien is on record.

    """
}

test "a final waiver whose check bounced releases nothing" {
  history = `
    {"type": "notice", "date": "2026-03-05", "party": "Ridge Lumber", "estimate": 22000},
    {"type": "delivery", "date": "2026-03-09", "party": "Ridge Lumber", "amount": 14200},
    {"type": "payment", "id": "oak-1", "date": "2026-03-27",
      "to": "Ridge Lumber", "amount": 14200, "cleared": "2026-03-31", "bounced": "2026-04-03"},
    {"type": "conditional_waiver", "date": "2026-03-27", "party": "Ridge Lumber",
      "through": "2026-03-27", "amount": 14200, "payment": "oak-1", "final": true},
    {"type": "work", "date": "2026-06-26", "party": "Oak Builders",
      "amount": 40000, "includes": 14200},
    {"type": "completion", "date": "2026-06-26"}
    `
  expect report_on_july_6(history) == """
    Exposure on 2026-07-06: $40,000.00, counting each piece of work once

    Who could still file
      Oak Builders  $40,000.00  through 2026-09-24
      Ridge Lumber  $14,200.00  through 2026-09-24

    Could also file, by their estimates
      Ridge Lumber  $7,800.00  through 2026-09-24

    Where the rest went
      Party               Work  Paid  Waived  No notice  Expired
      Oak Builders  $40,000.00     -       -          -        -
      Ridge Lumber  $14,200.00     -       -          -        -

    Waivers to collect
      Oak Builders  conditional, through 2026-06-26, in exchange for $40,000.00
      Ridge Lumber  conditional, through 2026-03-09, in exchange for $14,200.00
      Ridge Lumber  through 2026-06-26, to close its estimate

    Final payment
      Oak Builders: $40,000.00 left to pay
        Not safe yet. Ridge Lumber could still file for $22,000.00.
        It will be safe on 2026-09-25, or sooner once they're paid or their waivers take effect.

    This covers only the parties that you listed. Before you pay, check that no lien is on record.

    """
}

test "what a final waiver excepts stays open" {
  parties = `
    {"name": "Oak Builders", "hired_by": "owner"},
    {"name": "Lux Electric", "hired_by": "Oak Builders"}
    `
  history = `
    {"type": "notice", "date": "2026-03-06", "party": "Lux Electric", "estimate": 11000},
    {"type": "unconditional_waiver", "date": "2026-04-02", "party": "Lux Electric",
      "through": "2026-03-31", "final": true, "except": 1100},
    {"type": "work", "date": "2026-06-26", "party": "Oak Builders", "amount": 40000, "includes": 0},
    {"type": "completion", "date": "2026-06-26"}
    `
  expect status_report(job_of(history, parties), day("07-06")) == """
    Exposure on 2026-07-06: $40,000.00, counting each piece of work once

    Who could still file
      Oak Builders  $40,000.00  through 2026-09-24

    Could also file, by their estimates
      Lux Electric  $1,100.00  through 2026-09-24

    Where the rest went
      Party               Work  Paid  Waived  No notice  Expired
      Oak Builders  $40,000.00     -       -          -        -
      Lux Electric           -     -       -          -        -

    Waivers to collect
      Oak Builders  conditional, through 2026-06-26, in exchange for $40,000.00
      Lux Electric  through 2026-06-26, to close its estimate

    Final payment
      Oak Builders: $40,000.00 left to pay
        Not safe yet. Lux Electric could still file for $1,100.00.
        It will be safe on 2026-09-25, or sooner once they're paid or their waivers take effect.

    This covers only the parties that you listed. Before you pay, check that no lien is on record.

    """
}

test "an estimate is a new order only if it's given after the day of signing" {
  parties = oak_and_ridge + `, {"name": "Lux Electric", "hired_by": "Oak Builders"}`
  history = `
    {"type": "notice", "date": "2026-03-05", "party": "Ridge Lumber", "estimate": 22000},
    {"type": "unconditional_waiver", "date": "2026-04-02", "party": "Ridge Lumber",
      "through": "2026-03-31", "final": true},
    {"type": "notice", "date": "2026-04-03", "party": "Ridge Lumber", "estimate": 3000},
    {"type": "unconditional_waiver", "date": "2026-04-02", "party": "Lux Electric",
      "through": "2026-03-31", "final": true},
    {"type": "notice", "date": "2026-04-02", "party": "Lux Electric", "estimate": 11000},
    {"type": "work", "date": "2026-06-26", "party": "Oak Builders", "amount": 40000, "includes": 0},
    {"type": "completion", "date": "2026-06-26"}
    `
  expect status_report(job_of(history, parties), day("07-06")) == """
    Exposure on 2026-07-06: $40,000.00, counting each piece of work once

    Who could still file
      Oak Builders  $40,000.00  through 2026-09-24

    Could also file, by their estimates
      Ridge Lumber  $3,000.00  through 2026-09-24

    Where the rest went
      Party               Work  Paid  Waived  No notice  Expired
      Oak Builders  $40,000.00     -       -          -        -
      Ridge Lumber           -     -       -          -        -
      Lux Electric           -     -       -          -        -

    Waivers to collect
      Oak Builders  conditional, through 2026-06-26, in exchange for $40,000.00
      Ridge Lumber  through 2026-06-26, to close its estimate

    Final payment
      Oak Builders: $40,000.00 left to pay
        Not safe yet. Ridge Lumber could still file for $3,000.00.
        It will be safe on 2026-09-25, or sooner once they're paid or their waivers take effect.

    This covers only the parties that you listed. Before you pay, check that no lien is on record.

    """
}

test "a final waiver leaves those that its signer hired their claims and estimates" {
  parties = `
    {"name": "Oak Builders", "hired_by": "owner"},
    {"name": "Vega Plumbing", "hired_by": "Oak Builders"},
    {"name": "Bay Pipe", "hired_by": "Vega Plumbing"}
    `
  history = `
    {"type": "notice", "date": "2026-05-04", "party": "Vega Plumbing", "estimate": 12000},
    {"type": "notice", "date": "2026-05-06", "party": "Bay Pipe", "estimate": 3000},
    {"type": "delivery", "date": "2026-05-05", "party": "Bay Pipe", "amount": 2000},
    {"type": "work", "date": "2026-05-15", "party": "Vega Plumbing",
      "amount": 9000, "includes": 2000},
    {"type": "payment", "id": "oak-3", "date": "2026-05-20",
      "to": "Vega Plumbing", "amount": 9000, "cleared": "2026-05-22"},
    {"type": "unconditional_waiver", "date": "2026-05-25", "party": "Vega Plumbing",
      "through": "2026-05-15", "final": true},
    {"type": "work", "date": "2026-06-26", "party": "Oak Builders",
      "amount": 40000, "includes": 9000},
    {"type": "completion", "date": "2026-06-26"}
    `
  expect status_report(job_of(history, parties), day("07-06")) == """
    Exposure on 2026-07-06: $40,000.00, counting each piece of work once

    Who could still file
      Oak Builders  $40,000.00  through 2026-09-24
      Bay Pipe       $2,000.00  through 2026-09-24

    Could also file, by their estimates
      Bay Pipe  $1,000.00  through 2026-09-24

    Where the rest went
      Party                Work       Paid  Waived  No notice  Expired
      Oak Builders   $40,000.00          -       -          -        -
      Vega Plumbing   $9,000.00  $9,000.00       -          -        -
      Bay Pipe        $2,000.00          -       -          -        -

    Waivers to collect
      Oak Builders  conditional, through 2026-06-26, in exchange for $40,000.00
      Bay Pipe      conditional, through 2026-05-05, in exchange for $2,000.00
      Bay Pipe      through 2026-06-26, to close its estimate

    Final payment
      Oak Builders: $40,000.00 left to pay
        Not safe yet. Bay Pipe could still file for $3,000.00.
        It will be safe on 2026-09-25, or sooner once they're paid or their waivers take effect.

    This covers only the parties that you listed. Before you pay, check that no lien is on record.

    """
}
