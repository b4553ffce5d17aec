// What a plan supposes has happened. These change only the parties' payments and waivers, so
// they're for a copy of the job, to work out its Standing on that day.

part of job

// Clears the owner's uncleared payments, and nobody else's.
internal fn Job.suppose_owners_payments_clear(edit self, today: Date) {
  for edit party in @parties {
    for edit payment in party.payments { clear_if_owners(edit payment, today) }

    // A conditional waiver has its own copy of its payment.
    for edit waiver in party.waivers {
      if edit waiver.condition is :on_payment(payment) { clear_if_owners(edit payment, today) }
    }
  }
}

fn clear_if_owners(edit payment: Payment, today: Date) {
  if payment.payer_level == 0 and payment.status(today) is :pending { payment.cleared = today }
}

// Adds a check from the owner that has cleared, and a conditional waiver for its amount.
internal fn Job.suppose_check_clears(
  edit self,
  payee: Size,
  amount: Amount,
  through: Date,
  except: Amount,
  today: Date,
) {
  payment = Payment { id: "", date: today, amount, payer_level: 0, cleared: today, bounced: none }
  edit party = @parties[payee]
  party.payments.push(payment)
  party.waivers.push(Waiver {
    signed: today,
    through,
    except,
    amount,
    condition: :on_payment(payment),
  })
}
