import ./bands { blended_scale, max_bands, new_scale, old_scale, scale_of }

fn range_for(aim: Aim, target: Target, scale: Scale) -> Text {
  Purpose { aim, target }.incomes(scale)?.phrase() else "none"
}

test "each kind of purpose has its own range" {
  expect range_for(:reaches, :first, new_scale()) == "$1 to $15,600"
  expect range_for(:reaches, :third, new_scale()) == "$53,501 to $78,100"
  expect range_for(:just_enters, :third, new_scale()) == "$53,501 to $54,500"
  expect range_for(:fills, :second, new_scale()) == "exactly $53,500"
}

test "the top band stays on top when bands are added, and the fifth doesn't" {
  expect range_for(:reaches, :top, each(old_scale(), blended_scale())) == "$180,001 or more"
  expect range_for(:reaches, :fifth, blended_scale()) == "$53,501 to $70,000"
}

test "no income works for a band that's missing, or fills one that has no limit" {
  expect range_for(:reaches, :sixth, new_scale()) == "none"
  expect range_for(:fills, :fifth, new_scale()) == "none"
}

test "only just entering a narrow band stops at its limit" {
  expect range_for(:just_enters, :second, scale_of([(100, 1), (300, 2)], 3)) == "$101 to $300"
}

test "$50,000 stopped reaching the third band when the limits rose" {
  purpose = Purpose { aim: :reaches, target: :third }
  expect purpose.is_met(old_scale(), 50_000) and not purpose.is_met(new_scale(), 50_000)
}

test "the suggestion is a round income near the present one" {
  third = Incomes { low: 53_501, high: 78_100 }
  expect third.suggest(50_000) == 54_000 and third.suggest(90_000) == 78_000
  expect Incomes { low: 101, high: 350 }.suggest(5) == 200
  expect Incomes { low: 15_625, high: 15_625 }.suggest(14_000) == 15_625
}

expect ordinal(0) == "first" and ordinal(max_bands - 1) == "twelfth"

test "a miss is explained in terms of the purpose" {
  expect Purpose { aim: :just_enters, target: :third }.why_missed(new_scale(), 54_501)
    == "$54,501 goes $1,001 into it."
  expect Purpose { aim: :reaches, target: :first }.why_missed(new_scale(), 80_000)
    == "$80,000 lands in the fourth band."
  expect Purpose { aim: :fills, target: :fifth }.why_missed(new_scale(), 70_000)
    .contains("has no limit")
}
