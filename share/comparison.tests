import ./bands { blended_scale, generated_scale, new_scale, scale_of }
import ./figures { Income, Rate, max_income }

fn line_for(income: Income, earlier: Scale, later: Scale) -> Text {
  line(work_out(later, income), 2026, earlier)
}

test "the line says less, more or the same" {
  expect line_for(55_000, blended_scale(), new_scale())
    == "At 2024–25 rates, the tax on this income would be $8,985.32. In 2025–26 it's $264.82 less."
  expect line_for(55_000, new_scale(), blended_scale())
    == "At 2024–25 rates, the tax on this income would be $8,720.50. In 2025–26 it's $264.82 more."
  expect line_for(55_000, new_scale(), new_scale())
    == "At 2024–25 rates, the tax on this income would be the same."
}

test "equal taxes are the same, even if every rate differs" {
  expect line_for(200, scale_of([(100, 10)], 30), scale_of([], 20)).ends_with("be the same.")

  // These are 10.5 and 11.4 cents before they're rounded.
  expect line_for(1, scale_of([], 10.5), scale_of([], 11.4)).ends_with("be the same.")
}

test "the difference is between the rounded taxes, and each band is rounded by itself" {
  // Both years' exact taxes are 28 cents.
  expect line_for(2, scale_of([(1, 10.5)], 17.5), scale_of([], 14))
    .ends_with("be $0.29. In 2025–26 it's $0.01 less.")
}

test "the greatest difference, either way" {
  (nothing, everything) = (scale_of([], 0), scale_of([], 100))
  expect line_for(max_income, nothing, everything)
    .ends_with("be $0.00. In 2025–26 it's $1,000,000,000.00 more.")
  expect line_for(max_income, everything, nothing)
    .ends_with("be $1,000,000,000.00. In 2025–26 it's $1,000,000,000.00 less.")
}

// Reads each amount as cents, without using any of the code that wrote it.
fn amounts_in(text: Str) -> List<Int> {
  text.split('$').list()[1..].map(rest => {
    rest.cut(' ').0.replace(",", "").replace(".", "").to_int() else panic("not an amount")
  })
}

test "someone who adds or subtracts what the line says gets the total above it" (
  earlier_steps: List<(u8, Rate)>,
  later_steps: List<(u8, Rate)>,
  top_rate: Rate,
  seed: u16,
) {
  earlier = generated_scale(earlier_steps, top_rate)
  working = work_out(generated_scale(later_steps, top_rate), Int(seed) % 3_000 + 1)
  (text, due) = (line(working, 2026, earlier), work_out(earlier, working.income).tax.units)
  if amounts_in(text) is [was, gap] {
    expect was == due and gap > 0
    expect working.tax.units == (if text.ends_with(" more.") { was + gap } else { was - gap })
  } else {
    expect text.ends_with("be the same.") and working.tax.units == due
  }
}
