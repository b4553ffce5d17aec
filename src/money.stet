// Amounts of money, which are exact to the cent.

pub type Usd = Decimal(2)
pub type Amount = Usd where it >= 0, "can't be negative"

pub fn dollars(amount: Amount) -> Text { "${amount.text().with_commas()}" }

expect dollars(1234567.5) == "$1,234,567.50" and dollars(0) == "$0.00"
