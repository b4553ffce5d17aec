// A whole timeline.

import ./jobs { job_of, timeline_on }

test "a bounce undoes a waiver, and new work restarts the time to file" {
  rules = `"filing": {"days": 90, "after": "last_work"}`
  history = `
    {"type": "delivery", "date": "2026-03-09", "party": "Ridge", "amount": 8000},
    {"type": "payment", "date": "2026-03-25", "id": "1041",
      "to": "Ridge", "amount": 7500, "from": "owner", "cleared": "2026-03-27", "bounced": "2026-04-02"},
    {"type": "conditional_waiver", "date": "2026-03-25", "party": "Ridge",
      "through": "2026-03-09", "payment": "1041", "amount": 7500},
    {"type": "delivery", "date": "2026-07-01", "party": "Ridge", "amount": 500}
    `
  expect timeline_on("07-06", job_of([:oak, :ridge], history, rules)) == """
    Date        Party      Change  Could file  Why                                Exposure
    2026-03-09  Oak    +$8,000.00   $8,000.00  new work
                Ridge  +$8,000.00   $8,000.00  new work                          $8,000.00
    2026-03-27  Oak    -$7,500.00     $500.00  paid
                Ridge  -$8,000.00       $0.00  paid, waived                        $500.00
    2026-04-02  Oak    +$7,500.00   $8,000.00  payment undone
                Ridge  +$8,000.00   $8,000.00  payment undone, waiver undone     $8,000.00
    2026-06-09  Oak    -$8,000.00       $0.00  expired
                Ridge  -$8,000.00       $0.00  expired                               $0.00
    2026-07-01  Oak    +$8,500.00   $8,500.00  new work, time to file restarted
                Ridge  +$8,500.00   $8,500.00  new work, time to file restarted  $8,500.00

    """
}
