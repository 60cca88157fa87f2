// Amounts and rates, and how the guide writes them.

pub const max_income = 1_000_000_000

// A taxable income, in whole dollars.
pub type Income = Int where 1 <= it <= max_income, "Enter whole dollars, from $1 to $1,000,000,000."

pub type Money = Decimal(2)
pub type Percent = Decimal(2)
pub type Rate = Percent where 0 <= it <= 100, "Enter a rate from 0% to 100%."

pub fn dollars(amount: Int) -> Text {
  claim if amount >= 0 { read_dollars(result) == amount }

  proof decimal_without_commas(amount)
  "${amount.with_commas()}"
}

pub fn money(amount: Money) -> Text {
  claim if amount >= 0 { read_cents(result) == amount.units }

  "{dollars(amount.units / 100)}.{(amount.units % 100).zero_pad(2)}"
}

// Leaves off trailing zeros, as in "10.5%".
pub fn percent(rate: Percent) -> Text {
  claim if rate >= 0 { read_hundredths(result) == rate.units }

  (whole, hundredths) = (rate.units / 100, rate.units % 100)
  if hundredths == 0 {
    "{whole}%"
  } else if hundredths % 10 == 0 {
    "{whole}.{hundredths / 10}%"
  } else {
    "{whole}.{hundredths.zero_pad(2)}%"
  }
}

expect dollars(1_053_500) == "$1,053,500"
expect money(10_220.05) == "$10,220.05" and money(0.3) == "$0.30"
expect percent(30) == "30%" and percent(10.5) == "10.5%" and percent(30.09) == "30.09%"

// ## How a reader takes those figures
// Claims use these, and the code doesn't. Each gives none for text that isn't such a figure.

pub spec fn read_dollars(text: [u8]) -> Int? {
  if text.size == 0 or text[0] != '$' { return none }
  read_digits(text[1..].filter(c => c != ','))
}

pub spec fn read_cents(text: [u8]) -> Int? {
  point = text.size - 3
  if point < 0 or text[point] != '.' { return none }
  (try read_dollars(text[..point])) * 100 + (try read_digits(text[point + 1..]))
}

// Gives hundredths of a percent.
pub spec fn read_hundredths(text: [u8]) -> Int? {
  end = text.size - 1
  if end < 0 or text[end] != '%' { return none }
  if end >= 2 and text[end - 2] == '.' {
    (try read_digits(text[..end - 2])) * 100 + (try read_digits(text[end - 1..end])) * 10
  } else if end >= 3 and text[end - 3] == '.' {
    (try read_digits(text[..end - 3])) * 100 + (try read_digits(text[end - 2..end]))
  } else {
    (try read_digits(text[..end])) * 100
  }
}

spec fn read_digits(text: [u8]) -> Int? {
  if text.size > 0 and (every c in text { '0' <= c <= '9' }) {
    value_of_digits(text, 10)
  } else {
    none
  }
}
