import ./bands { blended_scale, generated_scale, new_scale, scale_of }
import ./figures { max_income }

test "$60,000 is taxed in three bands" {
  working = work_out(new_scale(), 60_000)
  expect working.lines == [
    Line { first: 1, last: 15_600, dollars: 15_600, rate: 10.5, tax: 1_638 },
    Line { first: 15_601, last: 53_500, dollars: 37_900, rate: 17.5, tax: 6_632.50 },
    Line { first: 53_501, last: 60_000, dollars: 6_500, rate: 30, tax: 1_950 },
  ]
  expect working.tax == 10_220.50 and working.after_tax() == 49_779.50
  expect working.average_rate() == 17.03
}

test "the blended year's rates have two decimals" {
  working = work_out(blended_scale(), 50_001)
  expect working.lines.map(line => "{line.tax}") == ["1470.00", "205.12", "5670.00", "433.02"]
  expect working.tax == 7_778.14 and working.average_rate() == 15.56
}

test "the total is the sum of the rounded amounts, even where rounding once would differ" {
  // The exact amounts are 10.5 and 17.5 cents, which come to 28.
  expect work_out(scale_of([(1, 10.5)], 17.5), 2).tax == 0.29
}

test "the least and the greatest incomes" {
  expect work_out(new_scale(), 1).tax == 0.11
  expect work_out(scale_of([], 100), max_income).after_tax() == 0
}

test "an average rate that's exactly between two hundredths goes up" {
  // One cent in $8 is 0.125%.
  expect work_out(scale_of([(7, 0)], 1), 8).average_rate() == 0.13
}

test "the working matches taxing one dollar at a time" (
  steps: List<(u8, Rate)>,
  top_rate: Rate,
  seed: u16,
) {
  (scale, income) = (generated_scale(steps, top_rate), Int(seed) % 3_000 + 1)
  var exact_taxes: List<Int> = [0]
  for dollar in 1..=income {
    if scale.lower.any(band => band.up_to == dollar - 1) { exact_taxes.push(0) }
    at = exact_taxes.size - 1
    exact_taxes[at] += (scale.lower.get(at)?.rate else top_rate).units
  }

  cents = exact_taxes.map(exact => exact / 100 + (if exact % 100 >= 50 { 1 } else { 0 }))
  working = work_out(scale, income)
  expect working.lines.map(line => line.tax.units) == cents and working.tax.units == cents.sum()
}

test "one more dollar never lowers the tax, or leaves someone worse off" (
  steps: List<(u8, Rate)>,
  top_rate: Rate,
  seed: u16,
) {
  (scale, income) = (generated_scale(steps, top_rate), Int(seed) % 1_000 + 1)
  (before, after) = (work_out(scale, income), work_out(scale, income + 1))
  expect after.tax >= before.tax and after.after_tax() >= before.after_tax()
}
