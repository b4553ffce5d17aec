# Reviews

## 2027-01-09, after final waivers
One bug, in the plan. No code was changed.

**Tried:** the 24 given cases, the README's library example and about 25 jobs made by hand. About
100 odd files and commands: amounts, dates, names, repeated fields, a file cut at every byte, time
zones and a full disk. The largest amounts, and the year 9999. On 20,000 random jobs, I shuffled the
history, compared the timeline with the report, went to the promised safe day, and carried out the
plan. Nothing panicked, and the holdback and shortfall always covered those below. On 41,000 entries
over three years, a report or a plan takes 0.2 s, and a timeline 16 s.

### Bug: a plan can pay for one delivery twice
Bay's March delivery is waived by Bay and by Vega. The owner has their waivers, but no record of the
checks between them. Only Bay's $2,000 in May and Vega's own $1,000 are still open below Oak.

```json
{"rules": {"filing": {"days": 90, "after": "completion"}},
 "parties": [{"name": "Oak", "hired_by": "owner"}, {"name": "Vega", "hired_by": "Oak"},
             {"name": "Bay", "hired_by": "Vega"}],
 "history": [
  {"type": "delivery", "date": "2026-03-05", "party": "Bay", "amount": 2000},
  {"type": "unconditional_waiver", "date": "2026-04-10", "party": "Bay", "through": "2026-03-31"},
  {"type": "unconditional_waiver", "date": "2026-04-10", "party": "Vega", "through": "2026-03-31"},
  {"type": "delivery", "date": "2026-05-05", "party": "Bay", "amount": 2000},
  {"type": "work", "date": "2026-05-20", "party": "Vega", "amount": 5000, "includes": 4000},
  {"type": "work", "date": "2026-05-31", "party": "Oak", "amount": 10000, "includes": 5000},
  {"type": "completion", "date": "2026-05-31"}]}
```

**The right answer,** with `--on 2026-06-02 --plan`, is $2,000 to Bay, $1,000 to Vega and $7,000 to
Oak. That day's report says "Vega, Bay could still file for $3,000.00". Work that both claim counts
once (SPEC.md), and a check that skips Vega also pays Vega for the same work (NOTES.md).

**What it did** was write $5,000 of joint checks for those $3,000, with no warning:

    Joint check to Bay: $2,000.00, for a conditional waiver through 2026-05-05
    Joint check to Vega: $3,000.00, for a conditional waiver through 2026-05-20
    Check to Oak: $5,000.00, for a conditional waiver through 2026-05-31

- If she has already paid Oak $6,000, the $4,000 that's left is enough. But Bay and Vega get $2,000
  each, Vega's waiver excepts $1,000, and the plan ends "Short by $1,000.00 for Vega".
- The checks are the same with no waivers, if March is lost to late notices instead (20 days,
  `reaches_back`, and both notices on 2026-05-10).
- The owner has accepted that a payment goes to the oldest work. But that limit warns only of a
  wrong exposure or a claim that stays, and not of a plan that pays two parties for one delivery.

### For the owner to decide
Each of these was seen, and follows a ticket or a stated rule. Oak hired Ridge and Vega, and Vega
hired Bay.

**"Safe to pay now", while someone may be unpaid:**
1. A new order after a final waiver is hidden if its notice gives just the new order's size. Ridge
   delivered $14,200, signed, and then gave an estimate of $3,000. Nothing was open.
2. Two waivers can name one check. Ridge's May waiver for $8,000 named March's check for $8,000,
   which had cleared before May's delivery. It took effect at once, though it stated its amount.
3. A year that's typed too early gets no warning. Ridge's $8,000, dated 2025 for 2026, went under
   "No notice". Dated 2062 it got the warning line, but the same verdict.
4. Three limits in README.md end the same way: a $100 check for a waiver of $8,000 with no `amount`,
   a notice with no estimate or work, and Vega's $9,000 forfeited by Bay's early $500 delivery.

**A plan that can cost her money:**

5. A supplier that's passed over is paid for through its hirer. Bay is owed $2,000 and holds Vega's
   uncleared $100. All of the $3,000 that's left goes to Vega, and the plan is short $2,000 for Bay.
6. A paid supplier is paid again. Ridge waived March's $2,000 with no payment entered, and Oak's
   check for May's $2,000 cleared. The plan writes Ridge another $2,000.
7. Her own check that's dated three days ahead isn't counted, so the plan writes it again. Only the
   "Not counted yet" line hints at it.
8. She paid Vega in full, and Vega didn't pay Bay $2,000. The plan pays Bay, and gives Oak the last
   of its balance for a waiver "except $2,000.00". So Oak keeps that right, with nothing held back.
9. As README.md warns, Vega's $2,000 claim came back when its older check to Bay cleared after hers.
   The plan had held nothing back.

**Figures that mislead, or waivers asked for twice:**

10. Following a plan can double the exposure. With $8,000 held back for Ridge, and Oak paid the
    rest, it's $16,000, though one joint check for $8,000 would end both claims.
11. A final waiver that excepts $1,000 of retention holds up $2,000: the claim, and the estimate.
    Once that's paid and waived, Oak's next work reopens $1,000, and Ridge is asked to sign again.
12. While a final waiver's check is uncleared, Ridge is listed as "already signed", and also asked
    for a waiver to close its estimate.
13. A $500 delivery after a final waiver's date holds up the final payment (NOTES.md's question).
14. An estimate can overlap its hirer's bill. Vega's $3,000, with Bay's $2,000 in it, read $5,000.
15. With $20,000 billed and an uncleared check for $30,000, the report says "if the $20,000.00 that
    you sent clears". The extra $10,000 shows nowhere while she could still stop the check.
