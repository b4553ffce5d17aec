// Amounts of money, which are exact to the cent.

pub type Usd = Decimal(2)
pub type Amount = Usd where it >= 0, "can't be negative"

pub fn dollars(amount: Amount) -> Text { "${amount.text().with_commas()}" }

expect dollars(1234567.5) == "$1,234,567.50" and dollars(0) == "$0.00"

// A sum of payments. Unlike a job's work, these can add up to more than an Amount holds.
pub type Cents = i128 where it >= 0

pub fn in_cents(amount: Amount) -> Cents { i128(amount.units) }

// What's left of an amount once some cents come off it, which is never below 0.
pub fn left_after(amount: Amount, cents: Cents) -> Amount {
  claim result == max(amount - Usd.units(cents), 0)

  Usd.units(Int(max(in_cents(amount) - cents, 0)))
}

test left_after {
  1, 25                        => 0.75
  1, 100                       => 0
  1, i128(Int.max_value()) + 1 => 0
}

pub fn cents_as_dollars(cents: Cents) -> Text {
  number = "{cents / 100}.{Int(cents % 100).zero_pad(2)}"
  "${number.with_commas()}"
}

test "cents are written as any other amount is" (amount: Amount) {
  expect cents_as_dollars(in_cents(amount)) == dollars(amount)
}
