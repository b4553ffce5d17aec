// Whole reports: their sections, notices, what's left to pay, money beyond the work, and entries
// that are dated later.

import ./jobs { job_of, june_lumber_job, no_notice_rule, report_on }

test "a report can have every section, and a final payment for each contractor" {
  history = `
    {"type": "notice", "date": "2026-03-02", "party": "Ridge", "estimate": 10000},
    {"type": "delivery", "date": "2026-05-05", "party": "Ridge", "amount": 8000},
    {"type": "work", "date": "2026-05-31", "party": "Oak", "amount": 20000, "includes": 6000},
    {"type": "completion", "date": "2026-05-31"},
    {"type": "payment", "date": "2026-06-01", "id": "1050", "to": "Oak", "amount": 5000},
    {"type": "work", "date": "2026-05-20", "party": "Elm", "amount": 2500},
    {"type": "payment", "date": "2026-05-22", "id": "1049",
      "to": "Elm", "amount": 3000, "cleared": "2026-05-22"},
    {"type": "notice", "date": "2026-06-20", "party": "Ridge"}
    `
  expect report_on("06-02", job_of([:oak, :ridge, :elm], history, no_notice_rule)) == """
    Exposure on 2026-06-02: $22,000.00, counting each piece of work once
    Not counted yet: later dates in 1 entry, up to 2026-06-20.

    Who could still file
      Oak    $22,000.00  through 2026-08-31
      Ridge   $8,000.00  through 2026-08-31

    Could also file, by their estimates
      Ridge  $2,000.00  through 2026-08-31

    Where the rest went
      Party        Work       Paid  Waived  No notice  Expired
      Oak    $22,000.00          -       -          -        -
      Ridge   $8,000.00          -       -          -        -
      Elm     $2,500.00  $2,500.00       -          -        -

    Paid beyond the work
      Elm  $500.00

    Waivers to collect
      Oak    conditional, through 2026-05-31, in exchange for $22,000.00
      Ridge  conditional, through 2026-05-05, in exchange for $8,000.00
      Ridge  through 2026-05-31, to close its estimate
      Elm    unconditional, through 2026-05-20, for $2,500.00 already paid

    Final payment
      Oak: $15,000.00 left to pay, if the $5,000.00 that you sent clears
        Their bills leave out $2,000.00 of the work below them.
        Not safe yet. Ridge could still file for $10,000.00.
        It will be safe on 2026-09-01, or sooner once they're paid or their waivers take effect.
      Elm: $0.00 left to pay
        Nobody under them could still file.

    This covers only the parties that you listed. Before you pay, check that no lien is on record.

    """
}

test "a late notice can forfeit, a holiday delays one, and some parties need none" {
  rules = `
    "notice": {"days": 20, "if_late": "forfeits"},
    "filing": {"days": 90, "after": "completion"},
    "holidays": ["2026-05-25"]
    `
  history = `
    {"type": "delivery", "date": "2026-04-01", "party": "Ridge", "amount": 3000},
    {"type": "notice", "date": "2026-04-22", "party": "Ridge"},
    {"type": "delivery", "date": "2026-05-12", "party": "Ridge", "amount": 700},
    {"type": "work", "date": "2026-05-05", "party": "Vega", "amount": 9000},
    {"type": "work", "date": "2026-04-01", "party": "Dale", "amount": 1200}
    `
  expect report_on("05-26", job_of([:oak, :ridge, :vega, :dale], history, rules)) == """
    Exposure on 2026-05-26: $13,900.00, counting each piece of work once

    Who could still file
      Oak   $13,900.00  no deadline yet
      Vega   $9,000.00  no deadline yet, but has to give notice by 2026-05-26 to keep it all
      Dale   $1,200.00  no deadline yet

    Where the rest went
      Party        Work  Paid  Waived  No notice  Expired
      Oak    $13,900.00     -       -          -        -
      Ridge   $3,700.00     -       -  $3,700.00        -
      Vega    $9,000.00     -       -          -        -
      Dale    $1,200.00     -       -          -        -

    Waivers to collect
      Oak   conditional, through 2026-05-12, in exchange for $13,900.00
      Vega  conditional, through 2026-05-05, in exchange for $9,000.00
      Dale  conditional, through 2026-04-01, in exchange for $1,200.00

    Final payment
      Oak: $0.00 left to pay
        Their bills leave out $13,900.00 of the work below them.
        Not safe yet. No completion is recorded since the last work.

    This covers only the parties that you listed. Before you pay, check that no lien is on record.

    """
}

test "work that the builder never billed for isn't left to pay" {
  history = `
    {"type": "delivery", "date": "2026-06-01", "party": "Ridge", "amount": 8000},
    {"type": "work", "date": "2026-06-26", "party": "Oak", "amount": 20000, "includes": 0},
    {"type": "completion", "date": "2026-06-26"}
    `
  expect report_on("07-06", job_of([:oak, :ridge], history)) == """
    Exposure on 2026-07-06: $28,000.00, counting each piece of work once

    Who could still file
      Oak  $28,000.00  through 2026-09-24

    Where the rest went
      Party        Work  Paid  Waived  No notice  Expired
      Oak    $28,000.00     -       -          -        -
      Ridge   $8,000.00     -       -  $8,000.00        -

    Waivers to collect
      Oak  conditional, through 2026-06-26, in exchange for $28,000.00

    Final payment
      Oak: $20,000.00 left to pay
        Their bills leave out $8,000.00 of the work below them.
        Safe to pay now. Nobody under them could still file.

    This covers only the parties that you listed. Before you pay, check that no lien is on record.

    """
}

test "a supplier that's paid twice shows as paid beyond its work" {
  entries = `
    {"type": "payment", "id": "oak-31", "date": "2026-06-22",
      "to": "Ridge", "amount": 8000, "cleared": "2026-07-06"},
    {"type": "payment", "id": "1052", "date": "2026-06-29", "from": "owner",
      "to": "Ridge", "amount": 8000, "cleared": "2026-07-01"}
    `
  expect report_on("07-06", june_lumber_job(entries)) == """
    Exposure on 2026-07-06: $20,000.00, counting each piece of work once

    Who could still file
      Oak  $20,000.00  through 2026-09-24

    Where the rest went
      Party        Work       Paid  Waived  No notice  Expired
      Oak    $20,000.00          -       -          -        -
      Ridge   $8,000.00  $8,000.00       -          -        -

    Paid beyond the work
      Ridge  $8,000.00

    Waivers to collect
      Oak    conditional, through 2026-06-26, in exchange for $20,000.00
      Ridge  unconditional, through 2026-06-01, for $8,000.00 already paid

    Final payment
      Oak: $12,000.00 left to pay
        Safe to pay now. Nobody under them could still file.

    This covers only the parties that you listed. Before you pay, check that no lien is on record.

    """
}

test "a joint check can leave both parties paid beyond their work" {
  entries = `
    {"type": "payment", "id": "1051", "date": "2026-06-26", "to": "Oak",
      "amount": 19500, "cleared": "2026-06-30"},
    {"type": "payment", "id": "1052", "date": "2026-06-29", "from": "owner",
      "to": "Ridge", "amount": 8250, "cleared": "2026-07-01"},
    {"type": "payment", "id": "1053", "date": "2026-07-02", "to": "Oak", "amount": 500}
    `
  expect report_on("07-06", june_lumber_job(entries)) == """
    Exposure on 2026-07-06: $0.00, counting each piece of work once

    Who could still file
      None.

    Where the rest went
      Party        Work        Paid  Waived  No notice  Expired
      Oak    $20,000.00  $20,000.00       -          -        -
      Ridge   $8,000.00   $8,000.00       -          -        -

    Paid beyond the work
      Oak    $7,500.00
      Ridge    $250.00

    Waivers to collect
      Oak    unconditional, through 2026-06-26, for $20,000.00 already paid
      Ridge  unconditional, through 2026-06-01, for $8,000.00 already paid

    Final payment
      Oak: $0.00 left to pay
        Nobody under them could still file.

    This covers only the parties that you listed. Before you pay, check that no lien is on record.

    """
}

test "payments that add up to more than an amount can hold are shown to the cent" {
  history = `
    {"type": "payment", "id": "1", "date": "2026-06-01", "to": "Oak",
      "amount": 92233720368547758.07, "cleared": "2026-06-01"},
    {"type": "payment", "id": "2", "date": "2026-06-01", "to": "Oak",
      "amount": 92233720368547758.07, "cleared": "2026-06-01"}
    `
  expect report_on("07-06", job_of([:oak, :ridge], history))
    .contains("Paid beyond the work\n  Oak  $184,467,440,737,095,516.14\n")
}

test "a delivery with a mistyped year is warned of" {
  history = `
    {"type": "delivery", "date": "2062-06-01", "party": "Ridge", "amount": 8000},
    {"type": "notice", "date": "2026-06-03", "party": "Ridge"},
    {"type": "work", "date": "2026-06-26", "party": "Oak", "amount": 20000, "includes": 0},
    {"type": "completion", "date": "2026-06-26"},
    {"type": "payment", "id": "1052", "date": "2026-07-08", "to": "Oak",
      "amount": 5000, "cleared": "2026-07-10"}
    `
  expect report_on("07-06", job_of([:oak, :ridge], history)) == """
    Exposure on 2026-07-06: $20,000.00, counting each piece of work once
    Not counted yet: later dates in 2 entries, up to 2062-06-01.

    Who could still file
      Oak  $20,000.00  through 2026-09-24

    Where the rest went
      Party        Work  Paid  Waived  No notice  Expired
      Oak    $20,000.00     -       -          -        -
      Ridge           -     -       -          -        -

    Waivers to collect
      Oak  conditional, through 2026-06-26, in exchange for $20,000.00

    Final payment
      Oak: $20,000.00 left to pay
        Safe to pay now. Nobody under them could still file.

    This covers only the parties that you listed. Before you pay, check that no lien is on record.

    """
}
