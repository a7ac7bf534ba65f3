// Amounts of money, which are exact to the cent. A form shows the message after each `where`.

pub const currency = "USD"

pub type Money = Decimal(2)

// What one extra minute pays.
pub type Rate = Money where 0.01 <= it <= 10, "Enter a rate from $0.01 to $10.00 a minute."

pub type GiftAmount = Money
  where 0.01 <= it <= 1_000_000, "Enter an amount from $0.01 to $1,000,000."
