Exposure on 2026-07-06: $45,200.00, counting each piece of work once

Who could still file
  Oak Builders  $31,000.00  through 2026-08-31
  Ridge Lumber  $14,200.00  through 2026-07-31

Where the rest went
  Party                Work        Paid  Waived  No notice  Expired
  Oak Builders   $71,000.00  $40,000.00       -          -        -
  Ridge Lumber   $14,200.00           -       -          -        -
  Vega Plumbing   $9,000.00   $9,000.00       -          -        -
  Bay Pipe        $2,350.75           -       -  $2,350.75        -

Waivers to collect
  Oak Builders   conditional, through 2026-06-26, in exchange for $31,000.00
  Ridge Lumber   conditional, through 2026-03-09, in exchange for $14,200.00
  Vega Plumbing  unconditional, through 2026-05-15, for $9,000.00 already paid

Final payment
  Oak Builders: $31,000.00 left to pay
    Not safe yet. Ridge Lumber could still file for $14,200.00.
    It will be safe on 2026-08-01, or sooner once they're paid or their waivers take effect.

This covers only the parties that you listed. Before you pay, check that no lien is on record.
