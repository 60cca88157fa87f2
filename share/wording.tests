import ./bands { new_scale }
import ./figures { Income, Rate }
import ./working { work_out }

test "every placeholder is filled in, as often as it's used" {
  prose = Placeholder.all.map(placeholder => Text(placeholder.tag)).join(" ") + " [income] [other]"
  expect fill_in(prose, work_out(new_scale(), 60_000), 2027)
    == "$60,000 2026–27 $10,220.50 $49,779.50 17.03% third 30% $53,500 $6,500 $60,000 [other]"
}

test "figures that were typed by hand are found, and other numbers aren't" {
  expect typed_figures("At 19 she earns $48,000, taxed at\n17.5%. That's [tax] in $.")
    == ["$48,000", "17.5%"]
  expect typed_figures("She pays $.30 of each dollar.") == ["$.30"]
  expect typed_figures(each("", "In 2026–27, Tāne, 45, drove 2 children 12km.")).is_empty()
}

test "a figure is found whatever text is round it" (before: Text, after: Text) {
  expect typed_figures("{before} $48,000; {after}").has("$48,000")
}

fn is_found_in_any_sentence(figure: Str) -> Bool {
  [("", ""), ("At 19 it's ", "."), ("In 2027 (", ") it rose"), ("Is it “", "”?")].all(
    ((before, after)) => typed_figures("{before}{figure}{after}").size == 1
  )
}

test "an amount is found however it's spelled" (amount: Income) {
  for number in [amount.with_commas(), "{amount}"] {
    for sign in ["$", "$ ", "NZ$"] { expect is_found_in_any_sentence("{sign}{number}") }
    for unit in [" dollars", " Dollars"] { expect is_found_in_any_sentence("{number}{unit}") }

    // A smaller one that has no unit may be a year or an age.
    if amount >= 10_000 { expect is_found_in_any_sentence(number) }
  }
}

test "a rate is found however it's spelled" (rate: Rate) {
  for unit in ["%", " %", "\u{a0}%", " percent", " per cent", " cents in the dollar", "c"] {
    expect is_found_in_any_sentence(percent(rate).replace("%", unit))
  }
}

test "a misspelled placeholder is found" {
  expect unknown_tags("a] [income] [incme] [Tax] [") == ["[incme]", "[Tax]"]
  expect unknown_tags("").is_empty()
}
