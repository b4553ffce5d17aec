// Whole reports: what's left to pay, money beyond the work, and entries that are dated later.

import ./jobs { job_of, june_lumber_job, report_on }

test "work that the builder never billed for isn't left to pay" {
  history = `
    {"type": "delivery", "date": "2026-06-01", "party": "Ridge", "amount": 8000},
    {"type": "work", "date": "2026-06-26", "party": "Oak", "amount": 20000, "includes": 0},
    {"type": "completion", "date": "2026-06-26"}
    `
  expect report_on("07-06", job_of([:oak, :ridge], history)) == """
    Exposure on 2026-07-06: $28,000.00, counting each piece of work once

    Who could still file
      Oak  $28,000.00  through 2026-09-24

    Where the rest went
      Party        Work  Paid  Waived  No notice  Expired
      Oak    $28,000.00     -       -          -        -
      Ridge   $8,000.00     -       -  $8,000.00        -

    Waivers to collect
      Oak  conditional, through 2026-06-26, in exchange for $28,000.00

    Final payment
      Oak: $20,000.00 left to pay
        Their bills leave out $8,000.00 of the work below them.
        Safe to pay now. Nobody under them could still file.

    This covers only the parties that you listed. Before you pay, check that no lien is on record.

    """
}

test "a supplier that's paid twice shows as paid beyond its work" {
  entries = `
    {"type": "payment", "id": "oak-31", "date": "2026-06-22",
      "to": "Ridge", "amount": 8000, "cleared": "2026-07-06"},
    {"type": "payment", "id": "1052", "date": "2026-06-29", "from": "owner",
      "to": "Ridge", "amount": 8000, "cleared": "2026-07-01"}
    `
  expect report_on("07-06", june_lumber_job(entries)) == """
    Exposure on 2026-07-06: $20,000.00, counting each piece of work once

    Who could still file
      Oak  $20,000.00  through 2026-09-24

    Where the rest went
      Party        Work       Paid  Waived  No notice  Expired
      Oak    $20,000.00          -       -          -        -
      Ridge   $8,000.00  $8,000.00       -          -        -

    Paid beyond the work
      Ridge  $8,000.00

    Waivers to collect
      Oak    conditional, through 2026-06-26, in exchange for $20,000.00
      Ridge  unconditional, through 2026-06-01, for $8,000.00 already paid

    Final payment
      Oak: $12,000.00 left to pay
        Safe to pay now. Nobody under them could still file.

    This covers only the parties that you listed. Before you pay, check that no lien is on record.

    """
}

test "a joint check can leave both parties paid beyond their work" {
  entries = `
    {"type": "payment", "id": "1051", "date": "2026-06-26", "to": "Oak",
      "amount": 19500, "cleared": "2026-06-30"},
    {"type": "payment", "id": "1052", "date": "2026-06-29", "from": "owner",
      "to": "Ridge", "amount": 8250, "cleared": "2026-07-01"},
    {"type": "payment", "id": "1053", "date": "2026-07-02", "to": "Oak", "amount": 500}
    `
  expect report_on("07-06", june_lumber_job(entries)) == """
    Exposure on 2026-07-06: $0.00, counting each piece of work once

    Who could still file
      None.

    Where the rest went
      Party        Work        Paid  Waived  No notice  Expired
      Oak    $20,000.00  $20,000.00       -          -        -
      Ridge   $8,000.00   $8,000.00       -          -        -

    Paid beyond the work
      Oak    $7,500.00
      Ridge    $250.00

    Waivers to collect
      Oak    unconditional, through 2026-06-26, for $20,000.00 already paid
      Ridge  unconditional, through 2026-06-01, for $8,000.00 already paid

    Final payment
      Oak: $0.00 left to pay
        Nobody under them could still file.

    This covers only the parties that you listed. Before you pay, check that no lien is on record.

    """
}

test "payments that add up to more than an amount can hold are shown to the cent" {
  history = `
    {"type": "payment", "id": "1", "date": "2026-06-01", "to": "Oak",
      "amount": 92233720368547758.07, "cleared": "2026-06-01"},
    {"type": "payment", "id": "2", "date": "2026-06-01", "to": "Oak",
      "amount": 92233720368547758.07, "cleared": "2026-06-01"}
    `
  expect report_on("07-06", job_of([:oak, :ridge], history))
    .contains("Paid beyond the work\n  Oak  $184,467,440,737,095,516.14\n")
}

test "a delivery with a mistyped year is warned of" {
  history = `
    {"type": "delivery", "date": "2062-06-01", "party": "Ridge", "amount": 8000},
    {"type": "notice", "date": "2026-06-03", "party": "Ridge"},
    {"type": "work", "date": "2026-06-26", "party": "Oak", "amount": 20000, "includes": 0},
    {"type": "completion", "date": "2026-06-26"},
    {"type": "payment", "id": "1052", "date": "2026-07-08", "to": "Oak",
      "amount": 5000, "cleared": "2026-07-10"}
    `
  expect report_on("07-06", job_of([:oak, :ridge], history)) == """
    Exposure on 2026-07-06: $20,000.00, counting each piece of work once
    Not counted yet: later dates in 2 entries, up to 2062-06-01.

    Who could still file
      Oak  $20,000.00  through 2026-09-24

    Where the rest went
      Party        Work  Paid  Waived  No notice  Expired
      Oak    $20,000.00     -       -          -        -
      Ridge           -     -       -          -        -

    Waivers to collect
      Oak  conditional, through 2026-06-26, in exchange for $20,000.00

    Final payment
      Oak: $20,000.00 left to pay
        Safe to pay now. Nobody under them could still file.

    This covers only the parties that you listed. Before you pay, check that no lien is on record.

    """
}
