// The claims say what a figure is worth. These tests say how it's spelled.

test "every rate is written as its decimal, with no trailing zeros" {
  for hundredths in 0..=10_000 {
    rate = Percent.units(hundredths)
    plain: Text = "{rate}"
    trimmed = plain.strip_suffix(".00") else plain.strip_suffix("0") else plain[..]
    expect percent(rate) == "{trimmed}%"
  }
}

test "an amount is written as its decimal, with a comma between the thousands" (cents: Size) {
  amount = Money.units(cents)
  written = money(amount)
  expect written.replace(",", "") == "${amount}"
  groups = written[1..written.size - 3].split(',').list()
  expect 1 <= groups[0].size <= 3 and groups[1..].all(group => group.size == 3)
}

test money {
  0             => "$0.00"
  0.05          => "$0.05"
  999.99        => "$999.99"
  1_000         => "$1,000.00"
  1_000_000_000 => "$1,000,000,000.00"
}
