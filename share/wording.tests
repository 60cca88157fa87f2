import ./bands { new_scale }
import ./working { work_out }

test "every placeholder is filled in, as often as it's used" {
  prose = Placeholder.all.map(placeholder => Text(placeholder.tag)).join(" ") + " [income] [other]"
  expect fill_in(prose, work_out(new_scale(), 60_000), 2027)
    == "$60,000 2026–27 $10,220.50 $49,779.50 17.03% third 30% $53,500 $6,500 $60,000 [other]"
}

test "figures that were typed by hand are found, and other numbers aren't" {
  expect typed_figures("At 19 she earns $48,000, taxed at\n17.5%. That's [tax] in $.")
    == ["$48,000", "17.5%"]
  expect typed_figures("").is_empty()
}

test "a misspelled placeholder is found" {
  expect unknown_tags("a] [income] [incme] [Tax] [") == ["[incme]", "[Tax]"]
  expect unknown_tags("").is_empty()
}
