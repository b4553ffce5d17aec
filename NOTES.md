# Notes

## Rules that must always hold
1. A conditional waiver takes effect only once its payment clears.
2. A waiver never covers work after its stated date, even if it's final.
3. Work claimed by both a supplier and the contractor above it counts once in my total exposure.
4. Paying my contractor, or getting its waiver, never hides a supplier who is still unpaid.
5. Nobody is shown as too late to file while they still have time.
6. I'm never told that the final payment is safe while someone listed under my contractor could
   still file, or has an estimate that's open.
7. Everyone who could still file, or has an estimate that's open, is on my list of waivers.
8. A waiver that states an amount releases nothing until its payment, of at least that much, has
   cleared. A check that a party's earlier waivers have used up never releases a further stated
   amount for later work. "Earlier" is meant as README.md defines it, by a waiver's stated date.
9. Later entries change nothing in a day's report but the line that counts them.
10. Paying what's "left to pay" never takes all that I've sent past what that contractor has billed.
11. A plan's checks and holdback add up to just what's left to pay.
12. Once my checks have cleared with all the plan's waivers, those below the contractor could file
    for no more than the holdback and shortfall, even if everyone else's uncleared payments bounce.
13. Work elsewhere on the job, or its completion, never reopens an estimate that a final waiver has
    closed.
14. A plan's joint checks never come to more than those below that contractor could file for, with
    my uncleared payments cleared, counting each piece of work once.

## Other rules
These are the ones that neither SPEC.md nor README.md gives.

### Parties and work
- Names have to match exactly, and "owner" is taken. A supplier with two hirers is listed twice,
  under two names.
- Two parties claim the same work only by who hired whom. Work below a contractor counts for its
  claim and for its deadlines, even before it has billed for that.

### Deadlines
- A party that hasn't given notice counts as able to file for as long as a notice would be in time.
  The day that's promised for a final payment supposes that such notices will come, so a later
  report may show an earlier one.
- The latest completion is the one that counts, even if no work came after an earlier one. Work
  after it reopens the job, and voids any notice of that completion, until there's a new one.
- Where the clock runs from the last work, new work revives all that's unpaid.
- A late notice of completion is ignored, and a timely one never lengthens a deadline.

### Payments
- A payment counts from the day it clears until the day it bounces. A check that's presented again
  is a new payment.
- On one day, a supplier's work is paid for before its contractor's. Payments to one party are
  applied by date, and then by id.
- A payment that skips a contractor also pays that contractor for the same work. If the contractor
  was already paid for it, that money moves to its other work.
- If a supplier is paid twice, the later check is the one that's beyond the work, and it comes off
  no contractor's claim. If it's the owner's, it still comes off what's left to pay.

### Waivers
- A conditional waiver's payment has to reach its signer. It needn't be as large as the work waived.
  Other payments don't count toward the waiver's `amount`.
- An earlier waiver uses up its `amount` of a check even if the check is too small for it. Each
  signer has the whole check, so one joint check can meet a supplier's waiver and its hirer's.
- What a waiver excepts is the newest of the unpaid work that it covers. It's a running total, so
  two monthly waivers that each except $1,000 leave $1,000 open, and not $2,000.
- A cleared payment shrinks a right without a waiver, and the final payment doesn't wait for one.
  But paid work is listed for an unconditional waiver, unless one that's in effect covers it or the
  right has lapsed. It's asked for only once all of the party's work through that day is paid. Once
  retention is paid, a waiver that excepted it is no longer enough, even if newer work is unpaid.

### Estimates
- A later notice with no estimate leaves the earlier estimate standing. An estimate counts even if
  its notice came too late for the work that's entered.
- A waiver covers the cut-off only if it was signed on or after that day. So until the job has work
  or a completion, an ordinary waiver closes an estimate only on the day that it's signed.
- An estimate that's given after the day a final waiver was signed is a new order even if it repeats
  the old figure, or comes before the waiver's payment clears.

### Final payments and plans
- Each party that the owner hired has a final payment of its own. Its balance counts what it has
  billed even if that's waived or expired.
- A contractor's claim can outlast its balance. It keeps its claim, and the waiver to collect is for
  all of that, where its bills leave out work below it, or where the owner's check to someone below
  it paid for no work. So "$0.00 left to pay" can appear beside an exposure, until the contractor
  signs a waiver or its time runs out.
- A plan supposes that its checks are written, signed for and cleared on its day, and are applied
  after every payment so far. It holds nothing back in case someone else's check clears.
- What a plan's check leaves of a share, or of the contractor's claim, is that less the check, even
  if the money will go to older work that's waived or lapsed.
- Only those below the contractor have a turn and a share. So a contractor that gets no check is
  asked for no waiver in the plan.

### Reports
- A report is for the end of its day.
- The timeline has a row whenever a party's claim on any piece of work changes, even if the day's
  changes add up to $0.00. A right that's paid or waived after its last day shows there as lapsed.
  It has no line for later entries.
