# Reviews

Both bugs below have since been fixed, and so have points 2, 5 and 21. The owner has decided that
the other points stand.

## 2027-01-09, after final waivers
One bug, in the plan. No code was changed.

**Tried:** the 24 given cases, the README's library example and about 25 jobs made by hand. About
100 odd files and commands: amounts, dates, names, repeated fields, a file cut at every byte, time
zones and a full disk. The largest amounts, and the year 9999. On 20,000 random jobs, I shuffled the
history, compared the timeline with the report, went to the promised safe day, and carried out the
plan. Nothing panicked, and the holdback and shortfall always covered those below. On 41,000 entries
over three years, a report or a plan takes 0.2 s, and a timeline 16 s.

### Bug: a plan can pay for one delivery twice
Bay's March delivery is waived by Bay and by Vega. The owner has their waivers, but no record of the
checks between them. Only Bay's $2,000 in May and Vega's own $1,000 are still open below Oak.

```json
{"rules": {"filing": {"days": 90, "after": "completion"}},
 "parties": [{"name": "Oak", "hired_by": "owner"}, {"name": "Vega", "hired_by": "Oak"},
             {"name": "Bay", "hired_by": "Vega"}],
 "history": [
  {"type": "delivery", "date": "2026-03-05", "party": "Bay", "amount": 2000},
  {"type": "unconditional_waiver", "date": "2026-04-10", "party": "Bay", "through": "2026-03-31"},
  {"type": "unconditional_waiver", "date": "2026-04-10", "party": "Vega", "through": "2026-03-31"},
  {"type": "delivery", "date": "2026-05-05", "party": "Bay", "amount": 2000},
  {"type": "work", "date": "2026-05-20", "party": "Vega", "amount": 5000, "includes": 4000},
  {"type": "work", "date": "2026-05-31", "party": "Oak", "amount": 10000, "includes": 5000},
  {"type": "completion", "date": "2026-05-31"}]}
```

**The right answer,** with `--on 2026-06-02 --plan`, is $2,000 to Bay, $1,000 to Vega and $7,000 to
Oak. That day's report says "Vega, Bay could still file for $3,000.00". Work that both claim counts
once (SPEC.md), and a check that skips Vega also pays Vega for the same work (NOTES.md).

**What it did** was write $5,000 of joint checks for those $3,000, with no warning:

    Joint check to Bay: $2,000.00, for a conditional waiver through 2026-05-05
    Joint check to Vega: $3,000.00, for a conditional waiver through 2026-05-20
    Check to Oak: $5,000.00, for a conditional waiver through 2026-05-31

- If she has already paid Oak $6,000, the $4,000 that's left is enough. But Bay and Vega get $2,000
  each, Vega's waiver excepts $1,000, and the plan ends "Short by $1,000.00 for Vega".
- The checks are the same with no waivers, if March is lost to late notices instead (20 days,
  `reaches_back`, and both notices on 2026-05-10).
- The owner has accepted that a payment goes to the oldest work. But that limit warns only of a
  wrong exposure or a claim that stays, and not of a plan that pays two parties for one delivery.

### For the owner to decide
Each of these was seen, and follows a ticket or a stated rule. Oak hired Ridge and Vega, and Vega
hired Bay.

**"Safe to pay now", while someone may be unpaid:**
1. A new order after a final waiver is hidden if its notice gives just the new order's size. Ridge
   delivered $14,200, signed, and then gave an estimate of $3,000. Nothing was open.
2. Two waivers can name one check. Ridge's May waiver for $8,000 named March's check for $8,000,
   which had cleared before May's delivery. It took effect at once, though it stated its amount.
3. A year that's typed too early gets no warning. Ridge's $8,000, dated 2025 for 2026, went under
   "No notice". Dated 2062 it got the warning line, but the same verdict.
4. Three limits in README.md end the same way: a $100 check for a waiver of $8,000 with no `amount`,
   a notice with no estimate or work, and Vega's $9,000 forfeited by Bay's early $500 delivery.

**A plan that can cost her money:**

5. A supplier that's passed over is paid for through its hirer. Bay is owed $2,000 and holds Vega's
   uncleared $100. All of the $3,000 that's left goes to Vega, and the plan is short $2,000 for Bay.
6. A paid supplier is paid again. Ridge waived March's $2,000 with no payment entered, and Oak's
   check for May's $2,000 cleared. The plan writes Ridge another $2,000.
7. Her own check that's dated three days ahead isn't counted, so the plan writes it again. Only the
   "Not counted yet" line hints at it.
8. She paid Vega in full, and Vega didn't pay Bay $2,000. The plan pays Bay, and gives Oak the last
   of its balance for a waiver "except $2,000.00". So Oak keeps that right, with nothing held back.
9. As README.md warns, Vega's $2,000 claim came back when its older check to Bay cleared after hers.
   The plan had held nothing back.

**Figures that mislead, or waivers asked for twice:**

10. Following a plan can double the exposure. With $8,000 held back for Ridge, and Oak paid the
    rest, it's $16,000, though one joint check for $8,000 would end both claims.
11. A final waiver that excepts $1,000 of retention holds up $2,000: the claim, and the estimate.
    Once that's paid and waived, Oak's next work reopens $1,000, and Ridge is asked to sign again.
12. While a final waiver's check is uncleared, Ridge is listed as "already signed", and also asked
    for a waiver to close its estimate.
13. A $500 delivery after a final waiver's date holds up the final payment (NOTES.md's question).
14. An estimate can overlap its hirer's bill. Vega's $3,000, with Bay's $2,000 in it, read $5,000.
15. With $20,000 billed and an uncleared check for $30,000, the report says "if the $20,000.00 that
    you sent clears". The extra $10,000 shows nowhere while she could still stop the check.

## 2027-01-09, a second look
One more bug, which is a second way for a plan to pay twice. No code was changed.

**Tried,** all through the command: about 25 jobs made by hand, and 10,000 random ones of up to
eight parties. In those I split entries, repeated notices and waivers, renumbered checks, reordered
the parties, collected every waiver on the list, and planned again after writing the checks. On
3,000 more I followed the plan every 15 days, and nobody was paid beyond its work. Also a job inside
a job, the report as input, links, pipes, odd names and huge `days`. Nothing panicked. A chain of
200 hirers, 2,000 parties, or 429 waivers over 5,000 deliveries each took under 2 s.

### Bug: a plan pays a hirer again for the delivery that its waiver excepts
Vega waived everything but Bay's $2,000, in return for a check that bounced. Unlike in the bug
above, no record is missing, and Bay has just one delivery, so its check can't go to older work.

```json
{"rules": {"filing": {"days": 90, "after": "completion"}},
 "parties": [{"name": "Oak", "hired_by": "owner"}, {"name": "Vega", "hired_by": "Oak"},
             {"name": "Bay", "hired_by": "Vega"}],
 "history": [
  {"type": "work", "date": "2026-05-01", "party": "Vega", "amount": 3000, "includes": 0},
  {"type": "delivery", "date": "2026-05-05", "party": "Bay", "amount": 2000},
  {"type": "payment", "id": "oak-7", "date": "2026-05-10", "to": "Vega", "amount": 3000,
   "cleared": "2026-05-10", "bounced": "2026-05-15"},
  {"type": "unconditional_waiver", "date": "2026-05-10", "party": "Vega", "through": "2026-05-05",
   "except": 2000},
  {"type": "work", "date": "2026-05-31", "party": "Oak", "amount": 10000, "includes": 5000},
  {"type": "completion", "date": "2026-05-31"}]}
```

**The right answer,** with `--on 2026-06-02 --plan`, is $2,000 to Bay and $8,000 to Oak. That day's
report says "Vega, Bay could still file for $2,000.00", so both claim the one delivery. A check that
skips Vega also pays Vega for the same work (NOTES.md). If Vega's exception is instead for its own
work, then the report's sum is $2,000 too low. The report and the plan can't both be right.

**What it did** was write $4,000 of joint checks for those $2,000, with no warning:

    Joint check to Bay: $2,000.00, for a conditional waiver through 2026-05-05
    Joint check to Vega: $2,000.00, for a conditional waiver through 2026-05-05
    Check to Oak: $6,000.00, for a conditional waiver through 2026-05-31

- The checks are the same if Oak's check isn't entered. If it clears and stays so, they're right.
- If she has paid Oak $8,000, Bay gets the rest, and the plan is "Short by $2,000.00 for Vega".
- The report has it too. Once her $2,000 to Bay has cleared, Vega could still file for $2,000.
  README.md warns of that for "paying a supplier", but here she paid someone below it.

The first bug is still there, and grows with the chain. With three levels below the contractor and
March lost to missed notices, a plan wrote $24,000 of joint checks for claims of $12,000.

### For the owner to decide
Each of these was seen, follows a ticket or a stated rule, and isn't among the 15 above.

**"Safe to pay now", while Ridge may be unpaid:**

16. A final waiver closes an order that's placed after its stated date, but before it's signed.
    Ridge gave an estimate of $20,000 on April 5, and on April 10 signed through March 31 for its
    $8,000. The other $12,000 showed nowhere, though a waiver never covers later work (SPEC.md).
17. A new order is closed from the start if an older waiver covers the cut-off. The job was finished
    on May 31, and Ridge signed through that day on June 1. Its estimate of June 10 never showed.
18. Ridge's own return doesn't reopen its estimate. It signed a final waiver after $8,000 of
    $20,000, then delivered $500 more and was paid. Nothing was held back for the other $11,500.
19. A check for a delivery that she never entered pays for the next one. Oak's $8,000 in April had a
    waiver through March 31. Ridge's unpaid $8,000 in May was then listed as "already paid".

**A plan that can cost her money:**

20. A holdback leaves out what an estimate would revive. With the clock running from the last work,
    Ridge's unpaid $12,000 had expired, and the plan held back the open $8,000 of its estimate. When
    that $8,000 was entered as delivered in May, Ridge could file for $20,000.
21. A joint check can be more than its payee billed. Vega billed $9,000, with `includes` entered as
    0, and had paid Bay's $2,000. The plan wrote Vega $11,000, and Oak's waiver excepted $2,000. The
    only hint is that Oak's bills "leave out $2,000.00". A ticket ruled this out for Oak alone.
22. A bill that's entered twice gets no warning. Oak's $20,000, with the same date and `includes` of
    0, became "$40,000.00 left to pay", "Safe to pay now" and a check for $40,000.

**Figures that mislead:**

23. A plan's own exception counts twice, as in 11. Ridge is owed $8,000 and estimated $20,000. It
    gets the last $5,000 for a waiver "except $3,000.00", and the plan is "Short by $6,000.00".
24. The order of `parties` can change the exposure. Ridge and Vega each delivered $8,000 on one day.
    She paid Oak $8,000 of $20,000, and Oak paid Vega. It's $20,000 with Ridge listed first, and
    $12,000 with Vega first. NOTES.md doesn't give this tie.
25. So can a check's number. She and Oak each paid Ridge's $8,000 on one day, Oak with check 5001.
    If hers is 1042, Oak could file for $12,000. If it's 999, which sorts later as text, $20,000.
