// Amounts and rates, and how the guide writes them.

pub const max_income = 1_000_000_000

// A taxable income, in whole dollars.
pub type Income = Int where 1 <= it <= max_income, "Enter whole dollars, from $1 to $1,000,000,000."

pub type Money = Decimal(2)
pub type Percent = Decimal(2)
pub type Rate = Percent where 0 <= it <= 100, "Enter a rate from 0% to 100%."

pub fn dollars(amount: Int) -> Text { "${amount.with_commas()}" }

pub fn money(amount: Money) -> Text {
  "{dollars(amount.units / 100)}.{(amount.units % 100).zero_pad(2)}"
}

// Leaves off trailing zeros, as in "10.5%".
pub fn percent(rate: Percent) -> Text {
  (whole, hundredths) = (rate.units / 100, rate.units % 100)
  if hundredths == 0 {
    "{whole}%"
  } else if hundredths % 10 == 0 {
    "{whole}.{hundredths / 10}%"
  } else {
    "{whole}.{hundredths.zero_pad(2)}%"
  }
}

expect dollars(1_053_500) == "$1,053,500"
expect money(10_220.05) == "$10,220.05" and money(0.3) == "$0.30"
expect percent(30) == "30%" and percent(10.5) == "10.5%" and percent(30.09) == "30.09%"
