// Puts the library's answers into words for the homeowner.

import time { Date }
import unicode
import ./accounts { Account }
import ./closeout { FinalPayment, Risk, final_payments }
import ./job { Job }
import ./money { Amount, cents_as_dollars, dollars }
import ./plans { Check, Plan, Step, payment_plans }
import ./requests { Request, waivers_to_collect }
import ./standing { Standing }
import ./timeline { timeline }

const last_line: Str =
  "This covers only the parties that you listed. Before you pay, check that no lien is on record.\n"

pub fn status_report(job: Job, today: Date) -> Text {
  standing = Standing(job, today)
  page([
    "Exposure on {today}: {dollars(standing.exposure)}, counting each piece of work once\n"
      + later_entries_line(job, today),
    section("Who could still file", claimants_table(standing.accounts)),
    optional_section("Could also file, by their estimates", estimates_table(standing.accounts)),
    section("Where the rest went", accounts_table(standing.accounts)),
    optional_section("Paid beyond the work", surplus_table(standing.accounts)),
    section("Waivers to collect", requests_table(waivers_to_collect(job, today))),
    section("Final payment", final_payments(job, today).map(each => advice(each)).join("")),
    last_line,
  ])
}

pub fn plan_report(job: Job, today: Date) -> Text {
  plans = payment_plans(job, today).map(plan => plan_text(plan))
  page([
    "Checks to write on {today}\n" + later_entries_line(job, today),
    or_none(page(plans)),
    last_line,
  ])
}

pub fn timeline_report(job: Job, last: Date) -> Text {
  var rows: List<List<Text>> = [["Date", "Party", "Change", "Could file", "Why", "Exposure"]]
  for day in timeline(job, last) {
    for at, change in day.changes {
      sign = if change.after > change.before {
        "+"
      } else if change.after < change.before {
        "-"
      } else {
        ""
      }

      rows.push([
        if at == 0 { "{day.date}" } else { "" },
        change.party,
        "{sign}{dollars((change.after - change.before).abs())}",
        dollars(change.after),
        change.causes.map(cause => cause.text).join(", "),
        if at == day.changes.size - 1 { dollars(day.exposure) } else { "" },
      ])
    }
  }

  if rows.size == 1 { return "Nobody had a claim on any day through {last}.\n" }
  unicode.format_table(rows, [:left, :left, :right, :right, :left, :right])
}

// A mistyped year would otherwise hide an entry without a word.
fn later_entries_line(job: Job, today: Date) -> Text {
  later = job.later_entries(today) else return ""
  entries = later.count.with_noun("entry", "entries")
  "Not counted yet: later dates in {entries}, up to {later.latest}.\n"
}

// Puts a blank line between the paragraphs, and leaves out any that's empty.
fn page(paragraphs: [Text]) -> Text { paragraphs.filter(each => not each.is_empty()).join("\n") }

// A heading, with the lines of `body` indented under it.
fn outline(heading: Str, body: Str) -> Text {
  var text = "{heading}\n"
  for line in body.lines() { text += "  {line}\n" }
  text
}

fn section(title: Str, body: Str) -> Text { outline(title, or_none(body)) }

fn optional_section(title: Str, body: Str) -> Text {
  if body.is_empty() { "" } else { outline(title, body) }
}

fn or_none(text: Str) -> Str {
  if text.is_empty() { "None.\n" } else { text }
}

fn claimants_table(accounts: [Account]) -> Text {
  rows: List<List<Text>> = accounts
    .filter(account => account.claimable() > 0)
    .map(account => [account.name, dollars(account.claimable()), time_left(account)])
  unicode.format_table(rows, [:left, :right, :left])
}

fn time_left(account: Account) -> Text {
  filing = deadline_text(account.filing_deadline)
  due = account.notice_due else return filing
  "{filing}, but has to give notice by {due} to keep it all"
}

fn deadline_text(deadline: Date?) -> Text {
  if deadline is some(day) { "through {day}" } else { "no deadline yet" }
}

fn estimates_table(accounts: [Account]) -> Text {
  var rows = List<List<Text>>()
  for account in accounts {
    if account.estimate is some(estimate) and estimate.open > 0 {
      rows.push([account.name, dollars(estimate.open), deadline_text(estimate.deadline)])
    }
  }

  unicode.format_table(rows, [:left, :right, :left])
}

fn accounts_table(accounts: [Account]) -> Text {
  var rows: List<List<Text>> = [["Party", "Work", "Paid", "Waived", "No notice", "Expired"]]
  for account in accounts {
    amounts = [
      account.worked(),
      account.paid(),
      account.waived(),
      account.lapsed(:missed_notice),
      account.lapsed(:expired),
    ]
    rows.push(
      [account.name] + amounts.map(amount => if amount == 0 { "-" } else { dollars(amount) })
    )
  }

  unicode.format_table(rows, [:left, :right, :right, :right, :right, :right])
}

fn surplus_table(accounts: [Account]) -> Text {
  rows: List<List<Text>> = accounts
    .filter(account => account.surplus_cents > 0)
    .map(account => [account.name, cents_as_dollars(account.surplus_cents)])
  unicode.format_table(rows, [:left, :right])
}

fn requests_table(requests: [Request]) -> Text {
  unicode.format_table(requests.map(request => [request.party, request_text(request)]), [])
}

fn request_text(request: Request) -> Text {
  amount = dollars(request.amount)
  match request.kind {
    :unconditional => "unconditional, through {request.through}, for {amount} already paid"
    :conditional => "conditional, through {request.through}, in exchange for {amount}"
    :already_signed => "already signed, but {amount} stays open until its payment clears"
    :estimate => "through {request.through}, to close its estimate"
  }
}

// What's left to pay a contractor, as a heading for what to do about it.
fn under_balance(payment: FinalPayment, body: Str) -> Text {
  var heading = "{payment.contractor}: {dollars(payment.balance)} left to pay"
  if payment.uncleared > 0 {
    heading += ", if the {dollars(payment.uncleared)} that you sent clears"
  }

  outline(heading, unbilled_line(payment) + body)
}

fn unbilled_line(payment: FinalPayment) -> Text {
  if payment.unbilled == 0 { return "" }
  "Their bills leave out {dollars(payment.unbilled)} of the work below them.\n"
}

fn advice(payment: FinalPayment) -> Text {
  verdict = match payment.verdict {
    :safe if payment.balance == 0 => "Nobody under them could still file."
    :safe => "Safe to pay now. Nobody under them could still file."
    :job_is_unfinished => "Not safe yet. No completion is recorded since the last work."
    :wait(risk) => warning(risk)
  }

  under_balance(payment, verdict)
}

fn warning(risk: Risk) -> Text {
  when = if risk.safe_from is some(day) { "on {day}, or sooner " } else { "" }
  """
    Not safe yet. {risk.parties.join(", ")} could still file for {cents_as_dollars(risk.total_cents())}.
    It will be safe {when}once they're paid or their waivers take effect.
    """
}

fn plan_text(plan: Plan) -> Text {
  var lines = plan.steps.map(step => step_text(step))
  names = plan.still_open.join(", ")
  if plan.holdback > 0 { lines.push("Hold back {dollars(plan.holdback)} for {names}") }
  if plan.shortfall_cents > 0 {
    lines.push("Short by {cents_as_dollars(plan.shortfall_cents)} for {names}")
  }

  if plan.contractors_check is some(cheque) { lines.push("Check to {check_text(cheque)}") }
  under_balance(plan.payment, lines.join("\n"))
}

fn step_text(step: Step) -> Text {
  match step {
    :joint_check(cheque) => "Joint check to {check_text(cheque)}"
    :waiver(waiver) => "Waiver from {waiver.signer}: conditional on the joint check to "
      + "{waiver.payee}, {terms_text(waiver.through, waiver.except)}"
  }
}

fn check_text(cheque: Check) -> Text {
  terms = terms_text(cheque.through, cheque.except)
  "{cheque.payee}: {dollars(cheque.amount)}, for a conditional waiver {terms}"
}

fn terms_text(through: Date, except: Amount) -> Text {
  "through {through}" + if except > 0 { ", except {dollars(except)}" } else { "" }
}
