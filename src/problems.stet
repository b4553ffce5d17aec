// The reasons for refusing a job's records.

import ./money { Amount, dollars }

// A place counts from 0, as the path in a JSON error does.
pub type Place = party(Size) | event(Size)
pub data Problem { place: Place, reason: Reason }

pub type Reason =
  | name_is_taken(Text)
  | unknown_hirer(Text)
  | unknown_party(Text)
  | includes_is_missing(Text)
  | includes_exceeds_amount
  | includes_unrecorded_work(Amount)
  | too_much_work
  | notice_before_completion
  | payment_id_is_taken(Text)
  | payer_is_not_above(Text)
  | payment_dates_out_of_order
  | unknown_payment(Text)
  | payment_is_for_another_party(Text)
  | unconditional_waiver_has_payment
  | unconditional_waiver_has_amount

pub Problem is Shown {
  fn text(self) -> Text {
    match @place {
      :party(at) => "parties[{at}]: {@reason.message()}"
      :event(at) => "history[{at}]: {@reason.message()}"
    }
  }
}

fn Reason.message(self) -> Text {
  match self {
    :name_is_taken(name) => "the name \"{name}\" is already in use"
    :unknown_hirer(name) => "\"{name}\" is neither \"owner\" nor a party that's listed earlier"
    :unknown_party(name) => "\"{name}\" isn't one of the parties"
    :includes_is_missing(name) => "\"{name}\" hired others, so \"includes\" has to say how much of this is their work, even if 0"
    :includes_exceeds_amount => "\"includes\" is more than \"amount\""
    :includes_unrecorded_work(excess) =>
      "\"includes\" is {dollars(excess)} more than the unbilled work of those below, by that date"
    :too_much_work => "the work adds up to more than can be counted"
    :notice_before_completion => "there's no completion on or before this notice of completion"
    :payment_id_is_taken(id) => "another payment has the id \"{id}\""
    :payer_is_not_above(name) => "\"{name}\" is neither \"owner\" nor a contractor above the payee"
    :payment_dates_out_of_order => "\"date\", \"cleared\" and \"bounced\" have to be in that order"
    :unknown_payment(id) => "no payment has the id \"{id}\""
    :payment_is_for_another_party(id) => "the payment \"{id}\" doesn't pay the party that signed"
    :unconditional_waiver_has_payment => "an unconditional waiver can't wait for a \"payment\""
    :unconditional_waiver_has_amount => "an unconditional waiver can't have an \"amount\""
  }
}
