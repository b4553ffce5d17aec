// Whole reports, on jobs where Oak Builders hired Ridge Lumber, and sometimes a plumber too.

import ./helpers { day }

const usual_rules = `
  "notice": {"days": 20, "if_late": "reaches_back"},
  "filing": {"days": 90, "after": "completion"}
  `

const no_notice_rule = `"filing": {"days": 90, "after": "completion"}`

const oak_and_ridge = `
  {"name": "Oak Builders", "hired_by": "owner"},
  {"name": "Ridge Lumber", "hired_by": "Oak Builders"}
  `

const with_plumbing = `
  {"name": "Oak Builders", "hired_by": "owner"},
  {"name": "Ridge Lumber", "hired_by": "Oak Builders"},
  {"name": "Vega Plumbing", "hired_by": "Oak Builders"},
  {"name": "Bay Pipe", "hired_by": "Vega Plumbing"}
  `

// Later cases have shorter names.
const oak_ridge = `{"name": "Oak", "hired_by": "owner"}, {"name": "Ridge", "hired_by": "Oak"}`

const oak_vega_bay = `
  {"name": "Oak", "hired_by": "owner"},
  {"name": "Vega", "hired_by": "Oak"},
  {"name": "Bay", "hired_by": "Vega"}
  `

fn job_of(history: Str, parties: Str = oak_and_ridge, rules: Str = usual_rules) -> Job {
  Job.from_json("\{\"rules\": \{{rules}}, \"parties\": [{parties}], \"history\": [{history}]}")
}

fn report_on_july_6(history: Str) -> Text { status_report(job_of(history), day("07-06")) }

test "an old $100 check doesn't put a waiver for $8,000 into effect" {
  history = `
    {"type": "delivery", "date": "2026-06-01", "party": "Ridge Lumber", "amount": 8000},
    {"type": "notice", "date": "2026-06-03", "party": "Ridge Lumber"},
    {"type": "work", "date": "2026-06-26", "party": "Oak Builders",
      "amount": 20000, "includes": 8000},
    {"type": "completion", "date": "2026-06-26"},
    {"type": "payment", "id": "oak-12", "date": "2026-05-01",
      "to": "Ridge Lumber", "amount": 100, "cleared": "2026-05-04"},
    {"type": "conditional_waiver", "date": "2026-06-29", "party": "Ridge Lumber",
      "through": "2026-06-01", "amount": 8000, "payment": "oak-12"}
    `
  expect report_on_july_6(history) == """
    Exposure on 2026-07-06: $20,000.00, counting each piece of work once

    Who could still file
      Oak Builders  $20,000.00  through 2026-09-24
      Ridge Lumber   $7,900.00  through 2026-09-24

    Where the rest went
      Party               Work     Paid  Waived  No notice  Expired
      Oak Builders  $20,000.00        -       -          -        -
      Ridge Lumber   $8,000.00  $100.00       -          -        -

    Waivers to collect
      Oak Builders  conditional, through 2026-06-26, in exchange for $20,000.00
      Ridge Lumber  conditional, through 2026-06-01, in exchange for $7,900.00

    Final payment
      Oak Builders: $20,000.00 left to pay
        Not safe yet. Ridge Lumber could still file for $7,900.00.
        It will be safe on 2026-09-25, or sooner once they're paid or their waivers take effect.

    This covers only the parties that you listed. Before you pay, check that no lien is on record.

    """
}

test "a check for a waiver's amount will do, even if that's less than the work" {
  history = `
    {"type": "delivery", "date": "2026-06-01", "party": "Ridge Lumber", "amount": 8000},
    {"type": "notice", "date": "2026-06-03", "party": "Ridge Lumber"},
    {"type": "work", "date": "2026-06-26", "party": "Oak Builders",
      "amount": 20000, "includes": 8000},
    {"type": "completion", "date": "2026-06-26"},
    {"type": "payment", "id": "oak-31", "date": "2026-06-29",
      "to": "Ridge Lumber", "amount": 7500, "cleared": "2026-07-01"},
    {"type": "conditional_waiver", "date": "2026-06-29", "party": "Ridge Lumber",
      "through": "2026-07-31", "amount": 7500, "payment": "oak-31"}
    `
  expect report_on_july_6(history) == """
    Exposure on 2026-07-06: $20,000.00, counting each piece of work once

    Who could still file
      Oak Builders  $20,000.00  through 2026-09-24

    Where the rest went
      Party               Work       Paid   Waived  No notice  Expired
      Oak Builders  $20,000.00          -        -          -        -
      Ridge Lumber   $8,000.00  $7,500.00  $500.00          -        -

    Waivers to collect
      Oak Builders  conditional, through 2026-06-26, in exchange for $20,000.00

    Final payment
      Oak Builders: $20,000.00 left to pay
        Safe to pay now. Nobody under them could still file.

    This covers only the parties that you listed. Before you pay, check that no lien is on record.

    """
}

test "a delivery with a mistyped year is warned of" {
  history = `
    {"type": "delivery", "date": "2062-06-01", "party": "Ridge Lumber", "amount": 8000},
    {"type": "notice", "date": "2026-06-03", "party": "Ridge Lumber"},
    {"type": "work", "date": "2026-06-26", "party": "Oak Builders", "amount": 20000, "includes": 0},
    {"type": "completion", "date": "2026-06-26"},
    {"type": "payment", "id": "1052", "date": "2026-07-08", "to": "Oak Builders",
      "amount": 5000, "cleared": "2026-07-10"}
    `
  expect report_on_july_6(history) == """
    Exposure on 2026-07-06: $20,000.00, counting each piece of work once
    Not counted yet: later dates in 2 entries, up to 2062-06-01.

    Who could still file
      Oak Builders  $20,000.00  through 2026-09-24

    Where the rest went
      Party               Work  Paid  Waived  No notice  Expired
      Oak Builders  $20,000.00     -       -          -        -
      Ridge Lumber           -     -       -          -        -

    Waivers to collect
      Oak Builders  conditional, through 2026-06-26, in exchange for $20,000.00

    Final payment
      Oak Builders: $20,000.00 left to pay
        Safe to pay now. Nobody under them could still file.

    This covers only the parties that you listed. Before you pay, check that no lien is on record.

    """
}

test "a check that's a cent short and clears tomorrow is warned of, and meets no waiver" {
  history = `
    {"type": "delivery", "date": "2026-06-01", "party": "Ridge Lumber", "amount": 8000},
    {"type": "notice", "date": "2026-06-03", "party": "Ridge Lumber"},
    {"type": "work", "date": "2026-06-26", "party": "Oak Builders",
      "amount": 20000, "includes": 8000},
    {"type": "completion", "date": "2026-06-26"},
    {"type": "payment", "id": "1052", "date": "2026-06-29", "from": "owner",
      "to": "Ridge Lumber", "amount": 7999.99, "cleared": "2026-07-07"},
    {"type": "conditional_waiver", "date": "2026-06-29", "party": "Ridge Lumber",
      "through": "2026-06-01", "amount": 8000, "payment": "1052"}
    `
  expect report_on_july_6(history) == """
    Exposure on 2026-07-06: $20,000.00, counting each piece of work once
    Not counted yet: later dates in 1 entry, up to 2026-07-07.

    Who could still file
      Oak Builders  $20,000.00  through 2026-09-24
      Ridge Lumber   $8,000.00  through 2026-09-24

    Where the rest went
      Party               Work  Paid  Waived  No notice  Expired
      Oak Builders  $20,000.00     -       -          -        -
      Ridge Lumber   $8,000.00     -       -          -        -

    Waivers to collect
      Oak Builders  conditional, through 2026-06-26, in exchange for $20,000.00
      Ridge Lumber  conditional, through 2026-06-01, in exchange for $8,000.00

    Final payment
      Oak Builders: $12,000.01 left to pay, if the $7,999.99 that you sent clears
        Not safe yet. Ridge Lumber could still file for $8,000.00.
        It will be safe on 2026-09-25, or sooner once they're paid or their waivers take effect.

    This covers only the parties that you listed. Before you pay, check that no lien is on record.

    """
}

test "work that the builder never billed for isn't left to pay" {
  history = `
    {"type": "delivery", "date": "2026-06-01", "party": "Ridge Lumber", "amount": 8000},
    {"type": "work", "date": "2026-06-26", "party": "Oak Builders", "amount": 20000, "includes": 0},
    {"type": "completion", "date": "2026-06-26"}
    `
  expect report_on_july_6(history) == """
    Exposure on 2026-07-06: $28,000.00, counting each piece of work once

    Who could still file
      Oak Builders  $28,000.00  through 2026-09-24

    Where the rest went
      Party               Work  Paid  Waived  No notice  Expired
      Oak Builders  $28,000.00     -       -          -        -
      Ridge Lumber   $8,000.00     -       -  $8,000.00        -

    Waivers to collect
      Oak Builders  conditional, through 2026-06-26, in exchange for $28,000.00

    Final payment
      Oak Builders: $20,000.00 left to pay
        Their bills leave out $8,000.00 of the work below them.
        Safe to pay now. Nobody under them could still file.

    This covers only the parties that you listed. Before you pay, check that no lien is on record.

    """
}

test "a supplier that's paid twice shows as paid beyond its work" {
  history = `
    {"type": "delivery", "date": "2026-06-01", "party": "Ridge Lumber", "amount": 8000},
    {"type": "notice", "date": "2026-06-03", "party": "Ridge Lumber"},
    {"type": "work", "date": "2026-06-26", "party": "Oak Builders",
      "amount": 20000, "includes": 8000},
    {"type": "completion", "date": "2026-06-26"},
    {"type": "payment", "id": "oak-31", "date": "2026-06-22",
      "to": "Ridge Lumber", "amount": 8000, "cleared": "2026-07-06"},
    {"type": "payment", "id": "1052", "date": "2026-06-29", "from": "owner",
      "to": "Ridge Lumber", "amount": 8000, "cleared": "2026-07-01"}
    `
  expect report_on_july_6(history) == """
    Exposure on 2026-07-06: $20,000.00, counting each piece of work once

    Who could still file
      Oak Builders  $20,000.00  through 2026-09-24

    Where the rest went
      Party               Work       Paid  Waived  No notice  Expired
      Oak Builders  $20,000.00          -       -          -        -
      Ridge Lumber   $8,000.00  $8,000.00       -          -        -

    Paid beyond the work
      Ridge Lumber  $8,000.00

    Waivers to collect
      Oak Builders  conditional, through 2026-06-26, in exchange for $20,000.00
      Ridge Lumber  unconditional, through 2026-06-01, for $8,000.00 already paid

    Final payment
      Oak Builders: $12,000.00 left to pay
        Safe to pay now. Nobody under them could still file.

    This covers only the parties that you listed. Before you pay, check that no lien is on record.

    """
}

test "a joint check can leave both parties paid beyond their work" {
  history = `
    {"type": "delivery", "date": "2026-06-01", "party": "Ridge Lumber", "amount": 8000},
    {"type": "notice", "date": "2026-06-03", "party": "Ridge Lumber"},
    {"type": "work", "date": "2026-06-26", "party": "Oak Builders",
      "amount": 20000, "includes": 8000},
    {"type": "completion", "date": "2026-06-26"},
    {"type": "payment", "id": "1051", "date": "2026-06-26", "to": "Oak Builders",
      "amount": 19500, "cleared": "2026-06-30"},
    {"type": "payment", "id": "1052", "date": "2026-06-29", "from": "owner",
      "to": "Ridge Lumber", "amount": 8250, "cleared": "2026-07-01"},
    {"type": "payment", "id": "1053", "date": "2026-07-02", "to": "Oak Builders", "amount": 500}
    `
  expect report_on_july_6(history) == """
    Exposure on 2026-07-06: $0.00, counting each piece of work once

    Who could still file
      None.

    Where the rest went
      Party               Work        Paid  Waived  No notice  Expired
      Oak Builders  $20,000.00  $20,000.00       -          -        -
      Ridge Lumber   $8,000.00   $8,000.00       -          -        -

    Paid beyond the work
      Oak Builders  $7,500.00
      Ridge Lumber    $250.00

    Waivers to collect
      Oak Builders  unconditional, through 2026-06-26, for $20,000.00 already paid
      Ridge Lumber  unconditional, through 2026-06-01, for $8,000.00 already paid

    Final payment
      Oak Builders: $0.00 left to pay
        Nobody under them could still file.

    This covers only the parties that you listed. Before you pay, check that no lien is on record.

    """
}

test "payments that add up to more than an amount can hold are shown to the cent" {
  history = `
    {"type": "payment", "id": "1", "date": "2026-06-01", "to": "Oak Builders",
      "amount": 92233720368547758.07, "cleared": "2026-06-01"},
    {"type": "payment", "id": "2", "date": "2026-06-01", "to": "Oak Builders",
      "amount": 92233720368547758.07, "cleared": "2026-06-01"}
    `
  expect report_on_july_6(history)
    .contains("Paid beyond the work\n  Oak Builders  $184,467,440,737,095,516.14\n")
}

test "an estimate on an unfinished job is listed with no deadline, and isn't in the exposure" {
  history = `{"type": "notice", "date": "2026-05-04", "party": "Ridge Lumber", "estimate": 8000}`
  expect report_on_july_6(history).starts_with("""
    Exposure on 2026-07-06: $0.00, counting each piece of work once

    Who could still file
      None.

    Could also file, by their estimates
      Ridge Lumber  $8,000.00  no deadline yet

    Where the rest went
    """)
}

test "a supplier that's known only by its estimate holds up the final payment" {
  history = `
    {"type": "notice", "date": "2026-05-01", "party": "Oak Builders", "estimate": 50000},
    {"type": "notice", "date": "2026-05-04", "party": "Ridge Lumber", "estimate": 12000},
    {"type": "notice", "date": "2026-06-01", "party": "Ridge Lumber", "estimate": 7000},
    {"type": "notice", "date": "2026-06-01", "party": "Ridge Lumber", "estimate": 8000},
    {"type": "notice", "date": "2026-07-10", "party": "Ridge Lumber", "estimate": 20000},
    {"type": "work", "date": "2026-06-26", "party": "Oak Builders", "amount": 30000, "includes": 0},
    {"type": "completion", "date": "2026-06-26"}
    `
  expect report_on_july_6(history) == """
    Exposure on 2026-07-06: $30,000.00, counting each piece of work once
    Not counted yet: later dates in 1 entry, up to 2026-07-10.

    Who could still file
      Oak Builders  $30,000.00  through 2026-09-24

    Could also file, by their estimates
      Ridge Lumber  $8,000.00  through 2026-09-24

    Where the rest went
      Party               Work  Paid  Waived  No notice  Expired
      Oak Builders  $30,000.00     -       -          -        -
      Ridge Lumber           -     -       -          -        -

    Waivers to collect
      Oak Builders  conditional, through 2026-06-26, in exchange for $30,000.00
      Ridge Lumber  through 2026-06-26, to close its estimate

    Final payment
      Oak Builders: $30,000.00 left to pay
        Not safe yet. Ridge Lumber could still file for $8,000.00.
        It will be safe on 2026-09-25, or sooner once they're paid or their waivers take effect.

    This covers only the parties that you listed. Before you pay, check that no lien is on record.

    """
}

test "estimates shrink by work, deposits and waivers, and are added to the claims" {
  rules = usual_rules.replace("completion", "last_work")
  history = `
    {"type": "notice", "date": "2026-05-04", "party": "Ridge Lumber", "estimate": 15000},
    {"type": "delivery", "date": "2026-05-06", "party": "Ridge Lumber", "amount": 6000},
    {"type": "payment", "date": "2026-06-01", "id": "1050",
      "to": "Ridge Lumber", "from": "owner", "amount": 7000, "cleared": "2026-06-03"},
    {"type": "unconditional_waiver", "date": "2026-06-05", "party": "Ridge Lumber",
      "through": "2026-05-31"},
    {"type": "notice", "date": "2026-05-11", "party": "Bay Pipe", "estimate": 3000},
    {"type": "notice", "date": "2026-05-11", "party": "Vega Plumbing", "estimate": 12000},
    {"type": "work", "date": "2026-05-15", "party": "Vega Plumbing", "amount": 9000, "includes": 0},
    {"type": "unconditional_waiver", "date": "2026-06-29", "party": "Vega Plumbing",
      "through": "2026-06-26", "except": 900},
    {"type": "work", "date": "2026-06-26", "party": "Oak Builders",
      "amount": 30000, "includes": 15000},
    {"type": "completion", "date": "2026-06-26"}
    `
  expect status_report(job_of(history, with_plumbing, rules), day("07-06")) == """
    Exposure on 2026-07-06: $24,000.00, counting each piece of work once

    Who could still file
      Oak Builders   $24,000.00  through 2026-09-24
      Vega Plumbing     $900.00  through 2026-08-13

    Could also file, by their estimates
      Ridge Lumber   $8,000.00  through 2026-09-24
      Vega Plumbing    $900.00  through 2026-09-24
      Bay Pipe       $3,000.00  through 2026-09-24

    Where the rest went
      Party                Work       Paid     Waived  No notice  Expired
      Oak Builders   $30,000.00  $6,000.00          -          -        -
      Ridge Lumber    $6,000.00  $6,000.00          -          -        -
      Vega Plumbing   $9,000.00          -  $8,100.00          -        -
      Bay Pipe                -          -          -          -        -

    Paid beyond the work
      Ridge Lumber  $1,000.00

    Waivers to collect
      Oak Builders   unconditional, through 2026-05-06, for $6,000.00 already paid
      Oak Builders   conditional, through 2026-06-26, in exchange for $24,000.00
      Ridge Lumber   through 2026-06-26, to close its estimate
      Vega Plumbing  conditional, through 2026-05-15, in exchange for $900.00
      Vega Plumbing  through 2026-06-26, to close its estimate
      Bay Pipe       through 2026-06-26, to close its estimate

    Final payment
      Oak Builders: $23,000.00 left to pay
        Not safe yet. Ridge Lumber, Vega Plumbing, Bay Pipe could still file for $11,900.00.
        It will be safe on 2026-09-25, or sooner once they're paid or their waivers take effect.

    This covers only the parties that you listed. Before you pay, check that no lien is on record.

    """
}

test "a notice of completion shortens the time to file for an estimate" {
  rules =
    usual_rules + `, "completion_notice": {"within_days": 15, "direct_days": 60, "other_days": 30}`
  history = `
    {"type": "notice", "date": "2026-05-04", "party": "Ridge Lumber", "estimate": 8000},
    {"type": "work", "date": "2026-06-26", "party": "Oak Builders", "amount": 30000, "includes": 0},
    {"type": "completion", "date": "2026-06-26"},
    {"type": "completion_notice", "date": "2026-07-01"}
    `
  expect status_report(job_of(history, oak_and_ridge, rules), day("08-01")) == """
    Exposure on 2026-08-01: $30,000.00, counting each piece of work once

    Who could still file
      Oak Builders  $30,000.00  through 2026-08-31

    Where the rest went
      Party               Work  Paid  Waived  No notice  Expired
      Oak Builders  $30,000.00     -       -          -        -
      Ridge Lumber           -     -       -          -        -

    Waivers to collect
      Oak Builders  conditional, through 2026-06-26, in exchange for $30,000.00

    Final payment
      Oak Builders: $30,000.00 left to pay
        Safe to pay now. Nobody under them could still file.

    This covers only the parties that you listed. Before you pay, check that no lien is on record.

    """
}

test "a plan pays the deepest first, and holds back for an estimate" {
  history = `
    {"type": "notice", "date": "2026-05-04", "party": "Ridge Lumber", "estimate": 8000},
    {"type": "delivery", "date": "2026-05-05", "party": "Bay Pipe", "amount": 2350.75},
    {"type": "notice", "date": "2026-05-11", "party": "Bay Pipe", "estimate": 3000},
    {"type": "work", "date": "2026-05-15", "party": "Vega Plumbing",
      "amount": 9000, "includes": 2350.75},
    {"type": "notice", "date": "2026-05-18", "party": "Vega Plumbing"},
    {"type": "work", "date": "2026-06-26", "party": "Oak Builders",
      "amount": 30000, "includes": 9000},
    {"type": "completion", "date": "2026-06-26"}
    `
  expect plan_report(job_of(history, with_plumbing), day("07-06")) == """
    Checks to write on 2026-07-06

    Oak Builders: $30,000.00 left to pay
      Joint check to Bay Pipe: $2,350.75, for a conditional waiver through 2026-06-26
      Joint check to Vega Plumbing: $6,649.25, for a conditional waiver through 2026-05-15
      Hold back $8,000.00 for Ridge Lumber
      Check to Oak Builders: $13,000.00, for a conditional waiver through 2026-06-26, except $8,000.00

    This covers only the parties that you listed. Before you pay, check that no lien is on record.

    """
}

test "a plan says how far short the money falls" {
  history = `
    {"type": "delivery", "date": "2026-05-04", "party": "Ridge Lumber", "amount": 8000},
    {"type": "notice", "date": "2026-05-06", "party": "Ridge Lumber"},
    {"type": "delivery", "date": "2026-05-05", "party": "Bay Pipe", "amount": 2500},
    {"type": "notice", "date": "2026-05-11", "party": "Bay Pipe"},
    {"type": "work", "date": "2026-05-15", "party": "Vega Plumbing",
      "amount": 9000, "includes": 2500},
    {"type": "notice", "date": "2026-05-18", "party": "Vega Plumbing"},
    {"type": "work", "date": "2026-06-26", "party": "Oak Builders",
      "amount": 30000, "includes": 17000},
    {"type": "payment", "date": "2026-06-29", "id": "1060",
      "to": "Oak Builders", "amount": 20000, "cleared": "2026-07-01"},
    {"type": "completion", "date": "2026-06-26"}
    `
  expect plan_report(job_of(history, with_plumbing), day("07-06")) == """
    Checks to write on 2026-07-06

    Oak Builders: $10,000.00 left to pay
      Joint check to Bay Pipe: $2,500.00, for a conditional waiver through 2026-05-05
      Joint check to Ridge Lumber: $7,500.00, for a conditional waiver through 2026-05-04, except $500.00
      Short by $7,000.00 for Ridge Lumber, Vega Plumbing

    This covers only the parties that you listed. Before you pay, check that no lien is on record.

    """
}

test "a plan counts on the owner's uncleared check, and on nobody else's" {
  parties = with_plumbing + `, {"name": "Sun Paint", "hired_by": "owner"}`
  history = `
    {"type": "delivery", "date": "2026-05-04", "party": "Ridge Lumber", "amount": 8000},
    {"type": "notice", "date": "2026-05-06", "party": "Ridge Lumber"},
    {"type": "delivery", "date": "2026-05-05", "party": "Bay Pipe", "amount": 2500},
    {"type": "notice", "date": "2026-05-11", "party": "Bay Pipe"},
    {"type": "work", "date": "2026-05-15", "party": "Vega Plumbing",
      "amount": 9000, "includes": 2500},
    {"type": "notice", "date": "2026-05-18", "party": "Vega Plumbing"},
    {"type": "work", "date": "2026-06-26", "party": "Oak Builders",
      "amount": 30000, "includes": 17000},
    {"type": "work", "date": "2026-06-20", "party": "Sun Paint", "amount": 1800},
    {"type": "completion", "date": "2026-06-26"},
    {"type": "payment", "date": "2026-07-01", "id": "1061",
      "to": "Ridge Lumber", "from": "owner", "amount": 5000, "cleared": "2026-07-08"},
    {"type": "payment", "date": "2026-07-02", "id": "oak-93",
      "to": "Bay Pipe", "from": "Oak Builders", "amount": 2500}
    `
  expect plan_report(job_of(history, parties), day("07-06")) == """
    Checks to write on 2026-07-06
    Not counted yet: later dates in 1 entry, up to 2026-07-08.

    Oak Builders: $25,000.00 left to pay, if the $5,000.00 that you sent clears
      Joint check to Ridge Lumber: $3,000.00, for a conditional waiver through 2026-05-04
      Hold back $9,000.00 for Vega Plumbing, Bay Pipe
      Check to Oak Builders: $13,000.00, for a conditional waiver through 2026-06-26, except $9,000.00

    Sun Paint: $1,800.00 left to pay
      Check to Sun Paint: $1,800.00, for a conditional waiver through 2026-06-20

    This covers only the parties that you listed. Before you pay, check that no lien is on record.

    """
}

test "an unfinished job has a plan, and a check for a whole claim excepts nothing" {
  history = `
    {"type": "delivery", "date": "2026-03-02", "party": "Ridge Lumber", "amount": 4000},
    {"type": "delivery", "date": "2026-05-04", "party": "Ridge Lumber", "amount": 3000},
    {"type": "notice", "date": "2026-05-06", "party": "Ridge Lumber"},
    {"type": "work", "date": "2026-04-30", "party": "Oak Builders",
      "amount": 12000, "includes": 4000}
    `
  expect plan_report(job_of(history), day("05-11")) == """
    Checks to write on 2026-05-11

    Oak Builders: $12,000.00 left to pay
      Their bills leave out $3,000.00 of the work below them.
      Joint check to Ridge Lumber: $3,000.00, for a conditional waiver through 2026-05-04
      Check to Oak Builders: $9,000.00, for a conditional waiver through 2026-05-04, except $3,000.00

    This covers only the parties that you listed. Before you pay, check that no lien is on record.

    """
}

test "a plan can both hold back and fall short, and has no line for $0.00" {
  history = `
    {"type": "notice", "date": "2026-05-04", "party": "Ridge Lumber", "estimate": 8000},
    {"type": "work", "date": "2026-06-26", "party": "Oak Builders", "amount": 500, "includes": 0}
    `
  expect plan_report(job_of(history), day("07-06")).contains("""
    Oak Builders: $500.00 left to pay
      Hold back $500.00 for Ridge Lumber
      Short by $7,500.00 for Ridge Lumber

    This covers
    """)
  expect plan_report(job_of(history), day("05-01"))
    .contains("\n\nOak Builders: $0.00 left to pay\n\n")
}

test "a plan with no contractors says so" {
  expect plan_report(job_of("", parties: ""), day("07-06")) == """
    Checks to write on 2026-07-06

    None.

    This covers only the parties that you listed. Before you pay, check that no lien is on record.

    """
}

test "a final waiver keeps an estimate closed through later work and completion" {
  history = `
    {"type": "notice", "date": "2026-03-05", "party": "Ridge Lumber", "estimate": 22000},
    {"type": "delivery", "date": "2026-03-09", "party": "Ridge Lumber", "amount": 14200},
    {"type": "payment", "id": "oak-1", "date": "2026-03-27",
      "to": "Ridge Lumber", "amount": 14200, "cleared": "2026-03-31"},
    {"type": "unconditional_waiver", "date": "2026-04-02", "party": "Ridge Lumber",
      "through": "2026-03-31", "final": true},
    {"type": "work", "date": "2026-06-26", "party": "Oak Builders",
      "amount": 40000, "includes": 14200},
    {"type": "completion", "date": "2026-06-26"}
    `
  expect report_on_july_6(history) == """
    Exposure on 2026-07-06: $40,000.00, counting each piece of work once

    Who could still file
      Oak Builders  $40,000.00  through 2026-09-24

    Where the rest went
      Party               Work        Paid  Waived  No notice  Expired
      Oak Builders  $40,000.00           -       -          -        -
      Ridge Lumber  $14,200.00  $14,200.00       -          -        -

    Waivers to collect
      Oak Builders  conditional, through 2026-06-26, in exchange for $40,000.00

    Final payment
      Oak Builders: $40,000.00 left to pay
        Safe to pay now. Nobody under them could still file.

    This covers only the parties that you listed. Before you pay, check that no lien is on record.

    """
}

test "a plan holds back for an ordinary waiver's estimate, and not for a final one's" {
  parties = oak_and_ridge + `, {"name": "Lux Electric", "hired_by": "Oak Builders"}`
  history = `
    {"type": "notice", "date": "2026-03-05", "party": "Ridge Lumber", "estimate": 22000},
    {"type": "delivery", "date": "2026-03-09", "party": "Ridge Lumber", "amount": 14200},
    {"type": "notice", "date": "2026-03-06", "party": "Lux Electric", "estimate": 11000},
    {"type": "work", "date": "2026-03-20", "party": "Lux Electric", "amount": 9000},
    {"type": "payment", "id": "oak-1", "date": "2026-03-27",
      "to": "Ridge Lumber", "amount": 14200, "cleared": "2026-03-31"},
    {"type": "payment", "id": "oak-2", "date": "2026-03-27",
      "to": "Lux Electric", "amount": 9000, "cleared": "2026-03-31"},
    {"type": "conditional_waiver", "date": "2026-03-27", "party": "Ridge Lumber",
      "through": "2026-03-27", "amount": 14200, "payment": "oak-1", "final": true},
    {"type": "conditional_waiver", "date": "2026-03-27", "party": "Lux Electric",
      "through": "2026-03-27", "amount": 9000, "payment": "oak-2", "final": false},
    {"type": "work", "date": "2026-05-31", "party": "Oak Builders",
      "amount": 40000, "includes": 23200}
    `
  expect plan_report(job_of(history, parties), day("06-02")) == """
    Checks to write on 2026-06-02

    Oak Builders: $40,000.00 left to pay
      Hold back $2,000.00 for Lux Electric
      Check to Oak Builders: $38,000.00, for a conditional waiver through 2026-05-31, except $2,000.00

    This covers only the parties that you listed. Before you pay, check that no lien is on record.

    """
}

test "a final waiver whose check bounced releases nothing" {
  history = `
    {"type": "notice", "date": "2026-03-05", "party": "Ridge Lumber", "estimate": 22000},
    {"type": "delivery", "date": "2026-03-09", "party": "Ridge Lumber", "amount": 14200},
    {"type": "payment", "id": "oak-1", "date": "2026-03-27",
      "to": "Ridge Lumber", "amount": 14200, "cleared": "2026-03-31", "bounced": "2026-04-03"},
    {"type": "conditional_waiver", "date": "2026-03-27", "party": "Ridge Lumber",
      "through": "2026-03-27", "amount": 14200, "payment": "oak-1", "final": true},
    {"type": "work", "date": "2026-06-26", "party": "Oak Builders",
      "amount": 40000, "includes": 14200},
    {"type": "completion", "date": "2026-06-26"}
    `
  expect report_on_july_6(history) == """
    Exposure on 2026-07-06: $40,000.00, counting each piece of work once

    Who could still file
      Oak Builders  $40,000.00  through 2026-09-24
      Ridge Lumber  $14,200.00  through 2026-09-24

    Could also file, by their estimates
      Ridge Lumber  $7,800.00  through 2026-09-24

    Where the rest went
      Party               Work  Paid  Waived  No notice  Expired
      Oak Builders  $40,000.00     -       -          -        -
      Ridge Lumber  $14,200.00     -       -          -        -

    Waivers to collect
      Oak Builders  conditional, through 2026-06-26, in exchange for $40,000.00
      Ridge Lumber  conditional, through 2026-03-09, in exchange for $14,200.00
      Ridge Lumber  through 2026-06-26, to close its estimate

    Final payment
      Oak Builders: $40,000.00 left to pay
        Not safe yet. Ridge Lumber could still file for $22,000.00.
        It will be safe on 2026-09-25, or sooner once they're paid or their waivers take effect.

    This covers only the parties that you listed. Before you pay, check that no lien is on record.

    """
}

test "a plan counts on a final waiver that waits for the owner's own check" {
  history = `
    {"type": "notice", "date": "2026-03-05", "party": "Ridge Lumber", "estimate": 22000},
    {"type": "delivery", "date": "2026-03-09", "party": "Ridge Lumber", "amount": 14200},
    {"type": "work", "date": "2026-06-26", "party": "Oak Builders",
      "amount": 40000, "includes": 14200},
    {"type": "completion", "date": "2026-06-26"},
    {"type": "payment", "id": "1050", "date": "2026-07-02",
      "to": "Ridge Lumber", "amount": 14200, "from": "owner"},
    {"type": "conditional_waiver", "date": "2026-07-02", "party": "Ridge Lumber",
      "through": "2026-03-31", "amount": 14200, "payment": "1050", "final": true}
    `
  expect plan_report(job_of(history), day("07-06")) == """
    Checks to write on 2026-07-06

    Oak Builders: $25,800.00 left to pay, if the $14,200.00 that you sent clears
      Check to Oak Builders: $25,800.00, for a conditional waiver through 2026-06-26

    This covers only the parties that you listed. Before you pay, check that no lien is on record.

    """
}

test "what a final waiver excepts stays open" {
  parties = `
    {"name": "Oak Builders", "hired_by": "owner"},
    {"name": "Lux Electric", "hired_by": "Oak Builders"}
    `
  history = `
    {"type": "notice", "date": "2026-03-06", "party": "Lux Electric", "estimate": 11000},
    {"type": "unconditional_waiver", "date": "2026-04-02", "party": "Lux Electric",
      "through": "2026-03-31", "final": true, "except": 1100},
    {"type": "work", "date": "2026-06-26", "party": "Oak Builders", "amount": 40000, "includes": 0},
    {"type": "completion", "date": "2026-06-26"}
    `
  expect status_report(job_of(history, parties), day("07-06")) == """
    Exposure on 2026-07-06: $40,000.00, counting each piece of work once

    Who could still file
      Oak Builders  $40,000.00  through 2026-09-24

    Could also file, by their estimates
      Lux Electric  $1,100.00  through 2026-09-24

    Where the rest went
      Party               Work  Paid  Waived  No notice  Expired
      Oak Builders  $40,000.00     -       -          -        -
      Lux Electric           -     -       -          -        -

    Waivers to collect
      Oak Builders  conditional, through 2026-06-26, in exchange for $40,000.00
      Lux Electric  through 2026-06-26, to close its estimate

    Final payment
      Oak Builders: $40,000.00 left to pay
        Not safe yet. Lux Electric could still file for $1,100.00.
        It will be safe on 2026-09-25, or sooner once they're paid or their waivers take effect.

    This covers only the parties that you listed. Before you pay, check that no lien is on record.

    """
}

test "an estimate is a new order only if it's given after the day of signing" {
  parties = oak_and_ridge + `, {"name": "Lux Electric", "hired_by": "Oak Builders"}`
  history = `
    {"type": "notice", "date": "2026-03-05", "party": "Ridge Lumber", "estimate": 22000},
    {"type": "unconditional_waiver", "date": "2026-04-02", "party": "Ridge Lumber",
      "through": "2026-03-31", "final": true},
    {"type": "notice", "date": "2026-04-03", "party": "Ridge Lumber", "estimate": 3000},
    {"type": "unconditional_waiver", "date": "2026-04-02", "party": "Lux Electric",
      "through": "2026-03-31", "final": true},
    {"type": "notice", "date": "2026-04-02", "party": "Lux Electric", "estimate": 11000},
    {"type": "work", "date": "2026-06-26", "party": "Oak Builders", "amount": 40000, "includes": 0},
    {"type": "completion", "date": "2026-06-26"}
    `
  expect status_report(job_of(history, parties), day("07-06")) == """
    Exposure on 2026-07-06: $40,000.00, counting each piece of work once

    Who could still file
      Oak Builders  $40,000.00  through 2026-09-24

    Could also file, by their estimates
      Ridge Lumber  $3,000.00  through 2026-09-24

    Where the rest went
      Party               Work  Paid  Waived  No notice  Expired
      Oak Builders  $40,000.00     -       -          -        -
      Ridge Lumber           -     -       -          -        -
      Lux Electric           -     -       -          -        -

    Waivers to collect
      Oak Builders  conditional, through 2026-06-26, in exchange for $40,000.00
      Ridge Lumber  through 2026-06-26, to close its estimate

    Final payment
      Oak Builders: $40,000.00 left to pay
        Not safe yet. Ridge Lumber could still file for $3,000.00.
        It will be safe on 2026-09-25, or sooner once they're paid or their waivers take effect.

    This covers only the parties that you listed. Before you pay, check that no lien is on record.

    """
}

test "a final waiver leaves those that its signer hired their claims and estimates" {
  parties = `
    {"name": "Oak Builders", "hired_by": "owner"},
    {"name": "Vega Plumbing", "hired_by": "Oak Builders"},
    {"name": "Bay Pipe", "hired_by": "Vega Plumbing"}
    `
  history = `
    {"type": "notice", "date": "2026-05-04", "party": "Vega Plumbing", "estimate": 12000},
    {"type": "notice", "date": "2026-05-06", "party": "Bay Pipe", "estimate": 3000},
    {"type": "delivery", "date": "2026-05-05", "party": "Bay Pipe", "amount": 2000},
    {"type": "work", "date": "2026-05-15", "party": "Vega Plumbing",
      "amount": 9000, "includes": 2000},
    {"type": "payment", "id": "oak-3", "date": "2026-05-20",
      "to": "Vega Plumbing", "amount": 9000, "cleared": "2026-05-22"},
    {"type": "unconditional_waiver", "date": "2026-05-25", "party": "Vega Plumbing",
      "through": "2026-05-15", "final": true},
    {"type": "work", "date": "2026-06-26", "party": "Oak Builders",
      "amount": 40000, "includes": 9000},
    {"type": "completion", "date": "2026-06-26"}
    `
  expect status_report(job_of(history, parties), day("07-06")) == """
    Exposure on 2026-07-06: $40,000.00, counting each piece of work once

    Who could still file
      Oak Builders  $40,000.00  through 2026-09-24
      Bay Pipe       $2,000.00  through 2026-09-24

    Could also file, by their estimates
      Bay Pipe  $1,000.00  through 2026-09-24

    Where the rest went
      Party                Work       Paid  Waived  No notice  Expired
      Oak Builders   $40,000.00          -       -          -        -
      Vega Plumbing   $9,000.00  $9,000.00       -          -        -
      Bay Pipe        $2,000.00          -       -          -        -

    Waivers to collect
      Oak Builders  conditional, through 2026-06-26, in exchange for $40,000.00
      Bay Pipe      conditional, through 2026-05-05, in exchange for $2,000.00
      Bay Pipe      through 2026-06-26, to close its estimate

    Final payment
      Oak Builders: $40,000.00 left to pay
        Not safe yet. Bay Pipe could still file for $3,000.00.
        It will be safe on 2026-09-25, or sooner once they're paid or their waivers take effect.

    This covers only the parties that you listed. Before you pay, check that no lien is on record.

    """
}

test "March's check doesn't put May's waiver into effect too" {
  history = `
    {"type": "delivery", "date": "2026-03-09", "party": "Ridge", "amount": 8000},
    {"type": "payment", "date": "2026-03-27", "id": "oak-1",
      "to": "Ridge", "amount": 8000, "cleared": "2026-03-27"},
    {"type": "conditional_waiver", "date": "2026-03-27", "party": "Ridge",
      "through": "2026-03-09", "payment": "oak-1", "amount": 8000},
    {"type": "delivery", "date": "2026-05-05", "party": "Ridge", "amount": 8000},
    {"type": "conditional_waiver", "date": "2026-05-20", "party": "Ridge",
      "through": "2026-05-05", "payment": "oak-1", "amount": 8000},
    {"type": "work", "date": "2026-05-31", "party": "Oak", "amount": 30000, "includes": 16000},
    {"type": "completion", "date": "2026-05-31"}
    `
  expect status_report(job_of(history, oak_ridge, no_notice_rule), day("06-02")) == """
    Exposure on 2026-06-02: $30,000.00, counting each piece of work once

    Who could still file
      Oak    $30,000.00  through 2026-08-31
      Ridge   $8,000.00  through 2026-08-31

    Where the rest went
      Party        Work       Paid  Waived  No notice  Expired
      Oak    $30,000.00          -       -          -        -
      Ridge  $16,000.00  $8,000.00       -          -        -

    Waivers to collect
      Oak    conditional, through 2026-05-31, in exchange for $30,000.00
      Ridge  conditional, through 2026-05-05, in exchange for $8,000.00

    Final payment
      Oak: $30,000.00 left to pay
        Not safe yet. Ridge could still file for $8,000.00.
        It will be safe on 2026-09-01, or sooner once they're paid or their waivers take effect.

    This covers only the parties that you listed. Before you pay, check that no lien is on record.

    """
}

test "one check meets as many waivers as it's large enough for" {
  history = `
    {"type": "delivery", "date": "2026-03-09", "party": "Ridge", "amount": 3100},
    {"type": "delivery", "date": "2026-04-09", "party": "Ridge", "amount": 5100},
    {"type": "payment", "date": "2026-04-20", "id": "oak-1",
      "to": "Ridge", "amount": 8000, "cleared": "2026-04-20"},
    {"type": "conditional_waiver", "date": "2026-04-20", "party": "Ridge",
      "through": "2026-03-31", "payment": "oak-1", "amount": 3000},
    {"type": "conditional_waiver", "date": "2026-04-20", "party": "Ridge",
      "through": "2026-04-15", "payment": "oak-1", "amount": 5000},
    {"type": "delivery", "date": "2026-05-05", "party": "Ridge", "amount": 700},
    {"type": "conditional_waiver", "date": "2026-05-20", "party": "Ridge",
      "through": "2026-05-05", "payment": "oak-1", "amount": 700},
    {"type": "work", "date": "2026-05-31", "party": "Oak", "amount": 30000, "includes": 8900},
    {"type": "completion", "date": "2026-05-31"}
    `
  expect status_report(job_of(history, oak_ridge, no_notice_rule), day("06-02")) == """
    Exposure on 2026-06-02: $30,000.00, counting each piece of work once

    Who could still file
      Oak    $30,000.00  through 2026-08-31
      Ridge     $700.00  through 2026-08-31

    Where the rest went
      Party        Work       Paid   Waived  No notice  Expired
      Oak    $30,000.00          -        -          -        -
      Ridge   $8,900.00  $8,000.00  $200.00          -        -

    Waivers to collect
      Oak    conditional, through 2026-05-31, in exchange for $30,000.00
      Ridge  conditional, through 2026-05-05, in exchange for $700.00

    Final payment
      Oak: $30,000.00 left to pay
        Not safe yet. Ridge could still file for $700.00.
        It will be safe on 2026-09-01, or sooner once they're paid or their waivers take effect.

    This covers only the parties that you listed. Before you pay, check that no lien is on record.

    """
}

test "a plan pays once for a delivery, after older work was waived" {
  history = `
    {"type": "delivery", "date": "2026-03-05", "party": "Bay", "amount": 2000},
    {"type": "unconditional_waiver", "date": "2026-04-10", "party": "Bay", "through": "2026-03-31"},
    {"type": "unconditional_waiver", "date": "2026-04-10", "party": "Vega",
      "through": "2026-03-31"},
    {"type": "delivery", "date": "2026-05-05", "party": "Bay", "amount": 2000},
    {"type": "work", "date": "2026-05-20", "party": "Vega", "amount": 5000, "includes": 4000},
    {"type": "work", "date": "2026-05-31", "party": "Oak", "amount": 10000, "includes": 5000},
    {"type": "completion", "date": "2026-05-31"}
    `
  expect plan_report(job_of(history, oak_vega_bay, no_notice_rule), day("06-02")) == """
    Checks to write on 2026-06-02

    Oak: $10,000.00 left to pay
      Joint check to Bay: $2,000.00, for a conditional waiver through 2026-05-05
      Joint check to Vega: $1,000.00, for a conditional waiver through 2026-05-20
      Check to Oak: $7,000.00, for a conditional waiver through 2026-05-31

    This covers only the parties that you listed. Before you pay, check that no lien is on record.

    """
}

test "a hirer that the money doesn't reach is asked to waive all but its share" {
  history = `
    {"type": "delivery", "date": "2026-03-05", "party": "Bay", "amount": 2000},
    {"type": "unconditional_waiver", "date": "2026-04-10", "party": "Bay", "through": "2026-03-31"},
    {"type": "unconditional_waiver", "date": "2026-04-10", "party": "Vega",
      "through": "2026-03-31"},
    {"type": "delivery", "date": "2026-05-05", "party": "Bay", "amount": 2000},
    {"type": "work", "date": "2026-05-20", "party": "Vega", "amount": 5000, "includes": 4000},
    {"type": "work", "date": "2026-05-31", "party": "Oak", "amount": 10000, "includes": 5000},
    {"type": "completion", "date": "2026-05-31"},
    {"type": "payment", "date": "2026-06-01", "id": "1",
      "to": "Oak", "amount": 8000, "cleared": "2026-06-01"}
    `
  expect plan_report(job_of(history, oak_vega_bay, no_notice_rule), day("06-02")) == """
    Checks to write on 2026-06-02

    Oak: $2,000.00 left to pay
      Joint check to Bay: $2,000.00, for a conditional waiver through 2026-05-05
      Waiver from Vega: conditional on the joint check to Bay, through 2026-05-20, except $1,000.00
      Short by $1,000.00 for Vega

    This covers only the parties that you listed. Before you pay, check that no lien is on record.

    """
}

test "a plan pays once for the delivery that a waiver excepts" {
  history = `
    {"type": "work", "date": "2026-05-01", "party": "Vega", "amount": 3000, "includes": 0},
    {"type": "delivery", "date": "2026-05-05", "party": "Bay", "amount": 2000},
    {"type": "payment", "date": "2026-05-10", "id": "oak-7",
      "to": "Vega", "amount": 3000, "cleared": "2026-05-10", "bounced": "2026-05-15"},
    {"type": "unconditional_waiver", "date": "2026-05-10", "party": "Vega",
      "through": "2026-05-05", "except": 2000},
    {"type": "work", "date": "2026-05-31", "party": "Oak", "amount": 10000, "includes": 5000},
    {"type": "completion", "date": "2026-05-31"}
    `
  expect plan_report(job_of(history, oak_vega_bay, no_notice_rule), day("06-02")) == """
    Checks to write on 2026-06-02

    Oak: $10,000.00 left to pay
      Joint check to Bay: $2,000.00, for a conditional waiver through 2026-05-05
      Waiver from Vega: conditional on the joint check to Bay, through 2026-05-05
      Check to Oak: $8,000.00, for a conditional waiver through 2026-05-31

    This covers only the parties that you listed. Before you pay, check that no lien is on record.

    """
}

test "a supplier's money is held back, and doesn't go to its hirer" {
  history = `
    {"type": "delivery", "date": "2026-05-05", "party": "Bay", "amount": 2000},
    {"type": "work", "date": "2026-05-20", "party": "Vega", "amount": 3000, "includes": 2000},
    {"type": "payment", "date": "2026-05-25", "id": "v1", "to": "Bay", "amount": 100},
    {"type": "work", "date": "2026-05-31", "party": "Oak", "amount": 10000, "includes": 3000},
    {"type": "completion", "date": "2026-05-31"},
    {"type": "payment", "date": "2026-06-01", "id": "1",
      "to": "Oak", "amount": 7000, "cleared": "2026-06-01"}
    `
  expect plan_report(job_of(history, oak_vega_bay, no_notice_rule), day("06-02")) == """
    Checks to write on 2026-06-02

    Oak: $3,000.00 left to pay
      Hold back $3,000.00 for Vega, Bay

    This covers only the parties that you listed. Before you pay, check that no lien is on record.

    """
}

test "a supplier that's passed over, but has no claim, doesn't hold up its hirer" {
  parties = oak_vega_bay + `, {"name": "Cole", "hired_by": "Vega"}`
  history = `
    {"type": "delivery", "date": "2026-04-05", "party": "Bay", "amount": 500},
    {"type": "payment", "date": "2026-04-20", "id": "v1", "to": "Bay", "amount": 500},
    {"type": "unconditional_waiver", "date": "2026-04-20", "party": "Bay", "through": "2026-04-05"},
    {"type": "work", "date": "2026-04-30", "party": "Vega", "amount": 1500, "includes": 500},
    {"type": "delivery", "date": "2026-05-05", "party": "Cole", "amount": 2000},
    {"type": "work", "date": "2026-05-31", "party": "Oak", "amount": 10000, "includes": 3500},
    {"type": "completion", "date": "2026-05-31"}
    `
  expect plan_report(job_of(history, parties, no_notice_rule), day("06-02")) == """
    Checks to write on 2026-06-02

    Oak: $10,000.00 left to pay
      Joint check to Cole: $2,000.00, for a conditional waiver through 2026-05-05
      Joint check to Vega: $1,500.00, for a conditional waiver through 2026-05-05
      Check to Oak: $6,500.00, for a conditional waiver through 2026-05-31

    This covers only the parties that you listed. Before you pay, check that no lien is on record.

    """
}

test "a joint check is for no more than its payee billed" {
  history = `
    {"type": "delivery", "date": "2026-05-05", "party": "Bay", "amount": 2000},
    {"type": "payment", "date": "2026-05-15", "id": "v1",
      "to": "Bay", "amount": 2000, "cleared": "2026-05-15"},
    {"type": "work", "date": "2026-05-20", "party": "Vega", "amount": 9000, "includes": 0},
    {"type": "work", "date": "2026-05-31", "party": "Oak", "amount": 20000, "includes": 9000},
    {"type": "completion", "date": "2026-05-31"}
    `
  expect plan_report(job_of(history, oak_vega_bay, no_notice_rule), day("06-02")) == """
    Checks to write on 2026-06-02

    Oak: $20,000.00 left to pay
      Their bills leave out $2,000.00 of the work below them.
      Joint check to Vega: $9,000.00, for a conditional waiver through 2026-05-20, except $2,000.00
      Hold back $2,000.00 for Vega
      Check to Oak: $9,000.00, for a conditional waiver through 2026-05-31, except $4,000.00

    This covers only the parties that you listed. Before you pay, check that no lien is on record.

    """
}
