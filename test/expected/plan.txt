Checks to write on 2026-07-06

Oak Builders: $31,000.00 left to pay
  Joint check to Ridge Lumber: $14,200.00, for a conditional waiver through 2026-03-09
  Check to Oak Builders: $16,800.00, for a conditional waiver through 2026-06-26

This covers only the parties that you listed. Before you pay, check that no lien is on record.
