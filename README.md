# Who Could Still File

If you're having a home built, you can pay your contractor and still face a *lien*, which is a legal
claim on your property, from a supplier that it didn't pay. A *waiver* is a signed paper that gives
up that right. A conditional one takes effect only once its payment clears.

This is a library, with a small command that drives it. You give it your local deadlines, who hired
whom and the job's history. It shows who could still file and for how much, which waivers to
collect, which checks to write today, and when the final payment can safely go out.

It knows only the rules and the parties that you give it, and isn't legal advice. Read
[its limits](#its-limits) before you rely on an answer.

## Run it

Run `stet build` in this folder, which writes the command to tmp/main. Then give it a job file and a
day. In this sample, Oak Builders' check to Ridge Lumber bounced.

    $ tmp/main examples/cottage.json --on 2026-07-06
    Exposure on 2026-07-06: $45,200.00, counting each piece of work once

    Who could still file
      Oak Builders  $31,000.00  through 2026-08-31
      Ridge Lumber  $14,200.00  through 2026-07-31

    Where the rest went
      Party                Work        Paid  Waived  No notice  Expired
      Oak Builders   $71,000.00  $40,000.00       -          -        -
      Ridge Lumber   $14,200.00           -       -          -        -
      Vega Plumbing   $9,000.00   $9,000.00       -          -        -
      Bay Pipe        $2,350.75           -       -  $2,350.75        -

    Waivers to collect
      Oak Builders   conditional, through 2026-06-26, in exchange for $31,000.00
      Ridge Lumber   conditional, through 2026-03-09, in exchange for $14,200.00
      Vega Plumbing  unconditional, through 2026-05-15, for $9,000.00 already paid

    Final payment
      Oak Builders: $31,000.00 left to pay
        Not safe yet. Ridge Lumber could still file for $14,200.00.
        It will be safe on 2026-08-01, or sooner once they're paid or their waivers take effect.

    This covers only the parties that you listed. Before you pay, check that no lien is on record.

Your *exposure* is the most that liens could come to for the work that's entered.

Leave out `--on` to report on today. Add `--plan` to see [which checks to write](#the-plan), or
`--timeline` to see each right arise, shrink and expire, up to that day. The command exits with 1
for a mistake in the job file, with 2 for one in the command, and with 3 if its output is lost.

A report leaves out whatever is dated after its day. If any entry's `date`, `cleared` or `bounced`
is, the second line says so. Check it for a mistyped year, since the verdict doesn't heed it.

    $ tmp/main examples/cottage.json --on 2026-06-12 | head -n 2
    Exposure on 2026-06-12: $23,200.00, counting each piece of work once
    Not counted yet: later dates in 3 entries, up to 2026-07-01.

What's "left to pay" a contractor is what it has billed so far, less all that you've sent to it or
to anyone below it that hasn't bounced, and never below $0.00. If its bills leave out some of the
work below it, a line under the balance says how much. It can still claim for that work.

A section "Paid beyond the work" lists anyone whose cleared payments leave something over after all
of its work so far is paid. A deposit shows there until work uses it up.

## The job file

A job file is JSON with `rules`, `parties` and `history`. To write yours, start from
[the sample](examples/cottage.json). Amounts are in dollars, and dates are written as `2026-03-09`.
In the tables below, a `?` marks what can be left out.

| Rule | What it says |
|-|-|
| `filing` | A lien is due within `days`, `after` the job's `completion` or the party's `last_work`. |
| `notice`? | A party has `days` to give notice. `if_late` is `reaches_back`, if a late notice still protects work from that many days before it, or `forfeits`, if one that's late for the first work protects nothing. |
| `completion_notice`? | If you record one `within_days` of completion, those you hired have at most `direct_days` from then, and the rest `other_days`. |
| `holidays`?, `weekends_extend`? | A deadline moves past these dates, and past weekends unless that's `false`. |

Each party has a `name`, and is `hired_by` the `owner` or a party that's listed earlier. Everyone
has to give notice except those you hired, unless a party's `needs_notice` says otherwise.

Each event in the history has a `type` and a `date`, and the events can be in any order. Enter each
piece of work once, under whoever did it. Every contractor above that party can claim it too.

| Type | Its other fields |
|-|-|
| `work`, `delivery` | `party` and `amount`. Date it by the last day of the work, and not by the bill. A party that hired others also needs `includes`: how much of the amount is their work, which you've entered under their names. Its bills can't include more than is entered below it by their dates. |
| `notice` | `party` and `estimate`? |
| `payment` | `id`, `to`, `amount`, and the dates when it `cleared`? and `bounced`?. It's `from`? the payee's hirer, unless you name someone higher. Enter a joint check as from `owner` to the supplier. |
| `conditional_waiver` | `party`, the date that it runs `through`, all that it leaves out as `except`? (earlier retention too), whether it's `final`?, the `amount`? that's printed on it, and the id of its `payment`?, without which it never takes effect. If that payment is less than `amount`, the payment counts, but the waiver never takes effect and isn't "already signed". |
| `unconditional_waiver` | `party`, `through`, `except`? and `final`? |
| `completion`, `completion_notice` | None |

Several waivers can name one payment. It then has to cover a waiver's `amount` plus those of the
signer's *earlier* waivers, or it's too small for that one. Those are the ones that name it, run
through an earlier date, and were signed no later.

## Estimates

A notice may give an `estimate` of the party's whole work, including that below it. The latest
counts, or the largest on one day. Those of the parties that you hired are ignored. In
[a second sample](examples/garage.json), Ridge Lumber is known only by its estimate.

    $ tmp/main examples/garage.json --on 2026-07-06 | grep -A 1 'by their estimates'
    Could also file, by their estimates
      Ridge Lumber  $8,000.00  through 2026-09-24

What's open is what remains after the party's work so far, and anything it was paid beyond that. A
waiver that's in effect and covers the *cut-off* limits it to that waiver's `except`, or closes it.
The cut-off is the day of the job's latest work or completion, or with neither, the report's day.
Once the job is finished, an estimate also runs out, as work on the day of completion would.

An open estimate is on the list of waivers, and holds up the final payment. It's no part of the
exposure or the timeline. In a sum, a party counts for the larger of its open estimate and the sum
for those it hired.

## Final waivers

Newer work by anyone moves the cut-off, and reopens an estimate that an ordinary waiver had closed.
So when a party is finished with the job, enter its waiver with `"final": true`. While that's in
effect, its claim and its open estimate are each limited to the waiver's `except`, or to nothing,
wherever the cut-off moves.

- It speaks for its signer alone. Those that the signer hired keep their claims and estimates.
- An estimate that's given after the day of signing is a new order, and for that one the waiver is
  ordinary.
- Like any waiver, it covers no work that's entered after its stated date or its signing.

## The plan

`--plan` prints how to split what's left to pay each contractor, even on an unfinished job. It
takes the place of the report, and can't be used with `--timeline`.

    $ tmp/main examples/cottage.json --on 2026-07-06 --plan
    Checks to write on 2026-07-06

    Oak Builders: $31,000.00 left to pay
      Joint check to Ridge Lumber: $14,200.00, for a conditional waiver through 2026-03-09
      Check to Oak Builders: $16,800.00, for a conditional waiver through 2026-06-26

    This covers only the parties that you listed. Before you pay, check that no lien is on record.

A plan is made in three steps:

1. Those below the contractor get joint checks for their shares, deepest first, as far as the money
   goes. Anyone that someone else's uncleared payment goes to or skips is passed over. So is
   anyone while someone below it still has a claim.
2. What they could still file for is held back. Any that the money doesn't cover is "Short by".
3. The contractor gets the rest.

For a party's *share*, take what it and those below it could file for before the plan's checks,
counting each piece of work once and no estimates. Subtract the plan's checks below it. The share is
that, or its claim at its turn if that's less. A joint check's waiver excepts what the check leaves
of the share. The check is also for no more than its payee has billed so far, less the cleared
payments to that payee itself. A party with an estimate and no claim gets no joint check.

A party that gets no check, and whose claim is more than its share, is asked to waive all but the
share. That waiver names the plan's last joint check below it. In the second sample, Vega Plumbing
is passed over because Oak Builders' check to it hasn't cleared. Its claim is for $3,000, but $2,000
of that is for the pipe that you're paying for.

    $ tmp/main examples/garage.json --on 2026-07-06 --plan
    Checks to write on 2026-07-06

    Oak Builders: $30,000.00 left to pay
      Joint check to Bay Pipe: $2,000.00, for a conditional waiver through 2026-05-05
      Waiver from Vega Plumbing: conditional on the joint check to Bay Pipe, through 2026-05-20, except $1,000.00
      Hold back $9,000.00 for Ridge Lumber, Vega Plumbing
      Check to Oak Builders: $19,000.00, for a conditional waiver through 2026-06-26, except $9,000.00

    This covers only the parties that you listed. Before you pay, check that no lien is on record.

Each step supposes that your uncleared payments and the checks above it have cleared, with all the
waivers above it, which are ordinary ones. Have each waiver state the amount of the check it names.

## Its limits

### You can wrongly be told "Safe to pay now"

- **Liens that are already filed aren't tracked.** A final payment is only safe if none is on
  record.
- **A year that's typed too early gets no warning.** A delivery that's dated 2025 for 2026 can show
  under "No notice" or "Expired" while its supplier can still file. So check those columns.
- **A check for a delivery that you never entered pays for the next one.** That one is then listed
  as "already paid", and you can be told "Safe to pay now". So enter every delivery.
- **A conditional waiver with no `amount` takes effect on any cleared payment** that it names,
  however small. So always enter the amount.
- **A waiver that's dated ahead may not use up its check.** A second waiver, through the same date
  or an earlier one, can use that check in full, even if it was signed after more work. So have each
  waiver run through the last work that it's for.
- **A supplier's delivery starts its hirer's time for notice.** Where a late notice forfeits, an
  early delivery of pipe can forfeit all of a plumber's claim here, though your law may count from
  the plumber's own start.
- **A notice with no estimate and no work counts for nothing.** You can be told "Safe to pay now"
  while that party is unpaid, so ask it for an estimate or its deliveries.
- **A new order after a final waiver is hidden if its notice gives just that order's size.** An
  estimate is for the party's whole work, so after $14,200 of deliveries, one for $3,000 opens
  nothing, and you can be told "Safe to pay now". Enter it as $17,200.
- **A final waiver closes an order that's placed after its stated date, but by the day it's
  signed.** If Ridge gives an estimate on April 5, and on April 10 signs through March 31, the rest
  of that estimate shows nowhere.
- **A new order is closed from the start if an older waiver covers the cut-off.** If the job ended
  on May 31 and Ridge has signed through that day, its estimate of June 10 never shows.
- **A party's return doesn't reopen an estimate that its final waiver closed.** Its new work counts,
  but nothing is held back for the rest of the estimate.

### You can pay too much, or hold back too little

- **A bill that's entered twice counts twice,** with no warning. It raises what's left to pay, and
  the plan's checks with it.
- **A holdback leaves out what an estimate would revive.** Where the clock runs from the last work,
  delivering the $8,000 that's held back can also bring back an expired claim for $12,000.
- **A plan doesn't foresee a supplier being paid twice.** If you've paid one that also holds its
  hirer's older, uncleared check, the hirer's claim comes back when that clears.
- **A hirer's whole claim can outlast your check to its supplier,** until you enter the hirer's
  waiver. If Vega's older work was waived or has lapsed, or it waived all but Bay's delivery, your
  check to Bay can go to work that Vega had no claim on. Until Vega's waiver is in, the report shows
  Vega's whole claim, and a new plan can pay it.

### A figure can mislead, or a claim can stay when you expect it to end

- **A payment goes to its payee's oldest unpaid work,** and can't name a bill. If it was meant for
  newer work, the exposure can be too high or too low. If you hold back $8,000 for a supplier and
  pay its contractor the rest, their two claims can show as $16,000. And paying a supplier just what
  it could file for doesn't end its claim if it has older work that's waived or lapsed but unpaid.
- **An estimate can overlap its hirer's bill.** If that bill has a supplier's work that you haven't
  entered under the supplier's name, a verdict or a holdback can count the work twice: in the
  hirer's claim, and in the estimate.
- **What a final waiver excepts can count twice,** as a claim and as an open estimate. So $1,000 of
  retention can hold up $2,000. Even once it's paid and waived, newer work by anyone can reopen that
  much of the estimate, and its signer is asked to sign again.
- **A final waiver doesn't release later work.** Its signer can still file for work after its stated
  date, including that of those it hired. So have it run through the last of that work.

[NOTES.md](NOTES.md) has the rules that must always hold, and the finer ones.

## The library

The modules in src/, apart from main.stet, read no files and no clock. This example uses them from a
file in that folder:

```stet
import time { Date }
import ./closeout { final_payments }
import ./job { Job }
import ./plans { payment_plans }
import ./requests { waivers_to_collect }
import ./standing { Standing }
import ./timeline { timeline }

pub fn show(source: [u8], today: Date) {
  job = Job.from_json(source)  // Or Job(records), with the types in records.stet.
  standing = Standing(job, today)
  for account in standing.accounts {
    Console.print("{account.name}: {account.claimable()}")
    Console.print("Paid beyond its work: {account.surplus_cents} cents")
    if account.estimate is some(estimate) { Console.print("By its estimate: {estimate.open}") }
  }

  Console.print("In all: {standing.exposure}")
  if job.later_entries(today) is some(later) { Console.print("Not counted yet: {later}") }
  Console.print("{waivers_to_collect(job, today)}")
  Console.print("{final_payments(job, today)}")
  Console.print("{payment_plans(job, today)}")
  Console.print("{timeline(job, today)}")
}
```

In a verdict, `Risk.exposure` is the claims alone, and `Risk.total_cents()` adds the estimates. To
enter a final waiver, give its `WaiverEntry` the field `final: true`. `Plan.steps` has a plan's
joint checks and the waivers that come with no check, in order. `Plan.joint_checks()` has just the
checks.

## What's proved

`stet prove` proves these rules for every job. The proofs start from the records that were read from
the file, and stop at what `Job`, `Standing`, `waivers_to_collect`, `final_payments` and
`payment_plans` return. They hold for any call that returns. All of them rest on the first four
items under [What's only tested](#whats-only-tested).

- **The job matches your records.** Each party is under its hirer, and the work and each party's
  bills add up as entered. No work, payment, party's notice or completion is left out. No payment,
  waiver, completion or notice of completion is made up. A waiver is final just if its record says
  so. In all, a party's bills never include more than was done below it.
- **Everyone has all of their work,** which is their own so far and that of everyone below them.
  Each piece stays claimable until it's paid, waived or too late.
- **A waiver waits for its payment, and stops at its date.** It releases only its signer's claim,
  and only for work that was done by both its stated date and its signing. A conditional one
  releases nothing unless the payment that it names has cleared and hasn't bounced. If it states an
  `amount`, that payment has to cover it, plus those of the signer's earlier waivers.
- **Paying a contractor never hides a supplier, and no cleared money vanishes.** A party's cleared
  payments all go to its work, or count as beyond it once all of that is paid. The only other money
  that can count for it is what skipped it, as a joint check to its supplier does.
- **Each piece of work counts once in the exposure,** at the largest claim on it. The exposure is
  never less than one party's claim, or more than the work that has been done.
- **Nobody is too late while they still have time,** by the rules that you gave. A right lapses just
  when the time for its notice or its filing has run out, counting weekends and holidays. The filing
  deadline that's shown is the last day of that time.
- **An estimate is open by just the rules above.** The right one of the party's estimates counts.
  Its cut-off, deadline and open amount are exact, given what the party was paid beyond its work.
- **Work elsewhere, or a completion, never reopens an estimate that a final waiver has closed.**
  While that waiver is in effect and its signer gives no newer estimate, no more of the estimate is
  open than the waiver excepts.
- **Everyone who could still file is on the list of waivers,** for their whole claim, and through
  the cut-off for an open estimate. It says "already signed" just when a waiver that's waiting for
  its payment would release all of their work. But if that payment is too small, this shows only
  from the payment's date. An unconditional waiver is never asked for over unpaid work.
- **A final payment is safe just when** the job is finished and nobody under that contractor has a
  claim or an open estimate. On a finished job, all who do are named, their estimates are summed as
  above, and any day that's promised is after all of their deadlines.
- **Paying what's left never takes you past the bills.** The balance is just what that contractor
  has billed, less what you've sent to it or below it that hasn't bounced, or else $0.00. A check
  that's dated after the report's day doesn't count as sent. The sum in "if the $… that you sent
  clears" is just how much your uncleared checks lower the balance, so it can be less than you sent.
- **A plan's checks and holdback add up to just what's left to pay.** No check is for $0.00, and
  the contractor gets none if the plan is short.
- **No joint check takes its payee past its bills,** counting the cleared payments to that payee,
  and those that you've sent it and have yet to clear.

Two more rules aren't proved, but are checked as the program runs. No piece of work is paid and
waived for more than it's worth, and no amount is negative or overflows.

## What's only tested

`stet test --scripts` runs the tests. The proved rules rest on these four things:

1. The JSON is read correctly, and the right records are refused.
2. None of your waivers or notices of completion is left out, no party's notice is made up, and a
   repeated work entry keeps its party and date.
3. Each payment has the right payer, and so the right ones count as yours.
4. A payment goes to the right piece of work, and a waiver releases the right amount, whether it's
   final or not.

These are only tested too:

- **Bills.** What a bill includes was done by its date, and the right sum is shown as left out of a
  contractor's bills.
- **Payments.** A check that skips a contractor does count for it, and for the right amount.
- **Waivers.** A conditional waiver's payment reached its signer. That a waiver is final changes no
  claim or timeline.
- **Notices.** The right day is shown for giving notice.
- **The list of waivers.** The right paid work is listed, and a claim's waiver is asked for no
  further than the last work.
- **A verdict.** It gives the right total for those who could still file, names nobody else, and
  promises the first day that's safe.
- **A plan.** Each party gets the right amount, and each waiver has the right terms. The joint
  checks come to no more than those below could file for, and the holdback and shortfall cover the
  rest.
- **What's printed.** This covers the count of later entries, the timeline, the text of the reports,
  the command, and this page's examples of it.

The tests generate small jobs of five parties, with any chain of hiring. On each day of each job
they compare the claims, the exposure, the deadlines, the estimates, the waivers to collect, the
final payments, what's paid beyond the work and the timeline's causes with a model that follows each
dollar. The model and the claims share this project's reading of the brief, and neither was checked
against a statute. Those jobs also test that a contractor's payments and waivers change nothing for
anyone who isn't above it, that nobody below a contractor can file after a final payment that was
called safe, and that later entries change nothing in a day's report but the line that counts them.
They test that a party with a final waiver, and no later work or estimate, keeps no more than it
excepts, and that with no `except` it's never waited for, held back for or asked to sign again.

Each day's plan is compared with one that's made a check at a time. It's also carried out, with
everyone else's uncleared payments bouncing, to test that those below the contractor can then file
for no more than the holdback and shortfall. Its joint checks are added up, and compared with what
those below could file for before them.
