# Who Could Still File

You can pay your contractor and still face a lien from a supplier that it didn't pay. Give this
library your local deadlines, who hired whom and the job's history. It shows who could still file
and for how much, which waivers to collect, and when the final payment can safely go out.

It knows only the rules and the parties that you give it, and isn't legal advice.

## Run it

    stet build
    tmp/main examples/cottage.json --on 2026-07-06

Leave out `--on` for today. Add `--timeline` to see each right arise, shrink and expire, up to that
day. A mistake in the job file exits with 1, one in the command with 2, and lost output with 3.

    Exposure on 2026-07-06: $45,200.00, counting each piece of work once

    Who could still file
      Oak Builders  $31,000.00  through 2026-08-31
      Ridge Lumber  $14,200.00  through 2026-07-31

    Where the rest went
      Party                Work        Paid  Waived  No notice  Expired
      Oak Builders   $71,000.00  $40,000.00       -          -        -
      Ridge Lumber   $14,200.00           -       -          -        -
      Vega Plumbing   $9,000.00   $9,000.00       -          -        -
      Bay Pipe        $2,350.75           -       -  $2,350.75        -

    Waivers to collect
      Oak Builders   conditional, through 2026-06-26, in exchange for $31,000.00
      Ridge Lumber   conditional, through 2026-03-09, in exchange for $14,200.00
      Vega Plumbing  unconditional, through 2026-05-15, for $9,000.00 already paid

    Final payment
      Oak Builders: $31,000.00 left to pay
        Not safe yet. Ridge Lumber could still file for $14,200.00.
        It will be safe on 2026-08-01, or sooner once they're paid or their waivers take effect.

    This covers only the parties that you listed. Before you pay, check that no lien is on record.

## The job file

It's JSON with `rules`, `parties` and `history`. Start from [the sample](examples/cottage.json).
Amounts are in dollars, and dates are written as `2026-03-09`. A `?` marks what can be left out.

| Rule | What it says |
|-|-|
| `filing` | A lien is due within `days`, `after` the job's `completion` or the party's `last_work`. |
| `notice`? | A party has `days` to give notice. `if_late` is `reaches_back`, if a late notice still protects work from that many days before it, or `forfeits`, if one that's late for the first work protects nothing. |
| `completion_notice`? | If you record one `within_days` of completion, those you hired have at most `direct_days` from then, and the rest `other_days`. |
| `holidays`?, `weekends_extend`? | A deadline moves past these dates, and past weekends unless that's `false`. |

Each party has a `name`, and is `hired_by` the `owner` or a party that's listed earlier. Everyone
has to give notice except those you hired, unless a party's `needs_notice` says otherwise.

Each event has a `type` and a `date`. They can be in any order.

| Type | Its other fields |
|-|-|
| `work`, `delivery` | `party` and `amount`. Date it by the last day of the work, and not by the bill. A party that hired others also needs `includes`: how much of the amount is their work, which you've entered under their names. |
| `notice` | `party` |
| `payment` | `id`, `to`, `amount`, and the dates when it `cleared`? and `bounced`?. It's `from`? the payee's hirer, unless you name someone higher. Enter a joint check as from `owner` to the supplier. |
| `conditional_waiver` | `party`, the date that it runs `through`, an amount that it leaves out as `except`?, and the id of its `payment`?, without which it never takes effect. |
| `unconditional_waiver` | `party`, `through` and `except`? |
| `completion`, `completion_notice` | None |

[NOTES.md](NOTES.md) has the finer rules, and the questions that the brief left open.

## The library

The modules in src/, apart from main.stet, read no files and no clock. For a file beside them:

```stet
import time { Date }
import ./closeout { final_payments }
import ./job { Job }
import ./requests { waivers_to_collect }
import ./standing { Standing }
import ./timeline { timeline }

pub fn show(source: [u8], today: Date) {
  job = Job.from_json(source)  // Or Job(records), with the types in records.stet.
  standing = Standing(job, today)
  for account in standing.accounts { Console.print("{account.name}: {account.claimable()}") }
  Console.print("In all: {standing.exposure}")
  Console.print("{waivers_to_collect(job, today)}")
  Console.print("{final_payments(job, today)}")
  Console.print("{timeline(job, today)}")
}
```

## What's proved, and what's tested

Proved:
- Work is shown as waived only if that party has signed a waiver whose stated date reaches the work,
  and which is unconditional or whose payment has cleared and not bounced. Matching a waiver in the
  file to its party and payment, and the amount that it excepts, are only tested.
- Each piece of work is counted at the largest single claim on it. Working out the claims, and
  adding up the pieces, are only tested.
- No deadline is shorter than its rule's number of days, and a right lapses only after the day of
  its deadline. Finding the dates to count from, and weekends and holidays, are only tested.
- Given the parties' claims, a final payment is safe just when the job is finished and nobody under
  that contractor has one. The day that it promises is after all of their deadlines.
- The waiver that's listed for a claim covers all of it, and an unconditional one is never asked for
  over unpaid work. Putting each party on the list is only tested.

Only tested: reading and checking the file, applying payments, the final balance, the timeline and
the printed reports. On generated jobs, every claim and the total exposure are compared with a model
that follows each dollar. Those jobs also test that the contractor's payments and waivers never
hide a supplier, and that nobody can file after a final payment that was called safe.

Checked at run time: no piece of work is paid and waived for more than it's worth, and no amount is
negative or overflows.
