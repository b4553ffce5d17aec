// Amounts of money, which are exact to the cent.

pub type Usd = Decimal(2)
pub type Amount = Usd where it >= 0, "can't be negative"

pub fn dollars(amount: Amount) -> Text { "${amount.text().with_commas()}" }

expect dollars(1234567.5) == "$1,234,567.50" and dollars(0) == "$0.00"

// A sum of payments. Unlike a job's work, these can add up to more than an Amount holds.
pub type Cents = i128 where it >= 0

pub fn cents_as_dollars(cents: Cents) -> Text {
  number = "{cents / 100}.{Int(cents % 100).zero_pad(2)}"
  "${number.with_commas()}"
}

test "cents are written as any other amount is" (amount: Amount) {
  expect cents_as_dollars(i128(amount.units)) == dollars(amount)
}
