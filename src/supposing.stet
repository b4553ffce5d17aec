// What a plan supposes has happened. These change only the parties' payments and waivers, so
// they're for a copy of the job, to work out its Standing on that day.

part of job

// Clears the owner's uncleared payments, and nobody else's.
internal fn Job.suppose_owners_payments_clear(edit self, today: Date) {
  for edit party in @parties {
    for edit payment in party.payments { clear_if_owners(edit payment, today) }

    // A conditional waiver has its own copy of its payment.
    for edit waiver in party.waivers {
      if edit waiver.condition is :on_payment(payment) { clear_if_owners(edit payment, today) }
    }
  }
}

fn clear_if_owners(edit payment: Payment, today: Date) {
  if payment.is_owners_and_pending(today) { payment.cleared = today }
}

// Adds a check from the owner that has cleared.
internal fn Job.suppose_check_clears(edit self, payee: Size, amount: Amount, today: Date) {
  @parties[payee].payments.push(cleared_check(amount, today))
}

// Adds a conditional waiver that names such a check, and states its amount.
internal fn Job.suppose_waiver(
  edit self,
  signer: Size,
  amount: Amount,
  through: Date,
  except: Amount,
  today: Date,
) {
  @parties[signer].waivers.push(Waiver {
    signed: today,
    through,
    except,
    amount,
    condition: :on_payment(cleared_check(amount, today)),
    // No earlier waiver can have used any of the check. It's new, so none in the history names it,
    // and a plan asks each party for at most one.
    earlier_cents: 0,
  })
}

// It needs no id. Ids are read only while a job is built, to find a waiver's payment, to tell which
// waivers share one, and to put a day's payments in order. A supposed waiver is given its own copy
// of its check, and a supposed check goes after all of its payee's other payments.
fn cleared_check(amount: Amount, today: Date) -> Payment {
  Payment { id: "", date: today, amount, payer_level: owner_level, cleared: today, bounced: none }
}
