// Scales for every test to use. The first three are New Zealand's own.

pub fn scale_of(lower: [(Limit, Rate)], top_rate: Rate) -> Scale {
  Scale { lower: lower.map(((up_to, rate)) => Band { up_to, rate }), top_rate }
}

// In force until 31 March 2024.
pub fn old_scale() -> Scale {
  scale_of([(14_000, 10.5), (48_000, 17.5), (70_000, 30), (180_000, 33)], 39)
}

// The limits moved part of the way through 2024–25, so that year had three blended bands.
pub fn blended_scale() -> Scale {
  scale_of(
    [
      (14_000, 10.5), (15_600, 12.82), (48_000, 17.5), (53_500, 21.64), (70_000, 30),
      (78_100, 30.99), (180_000, 33),
    ],
    39,
  )
}

// In force from 1 April 2025.
pub fn new_scale() -> Scale {
  scale_of([(15_600, 10.5), (53_500, 17.5), (78_100, 30), (180_000, 33)], 39)
}

// The new scale, with every limit raised.
pub fn budget_scale() -> Scale {
  scale_of([(17_000, 10.5), (58_000, 17.5), (85_000, 30), (190_000, 33)], 39)
}

// The new scale, with another second band.
pub fn six_bands() -> Scale {
  scale_of([(15_600, 10.5), (30_000, 15), (53_500, 17.5), (78_100, 30), (180_000, 33)], 39)
}

// The new scale, with a third rate of 31%.
pub fn dearer_scale() -> Scale {
  scale_of([(15_600, 10.5), (53_500, 17.5), (78_100, 31), (180_000, 33)], 39)
}

// Makes a scale from generated widths and rates.
pub fn generated_scale(steps: [(u8, Rate)], top_rate: Rate, stretch: Int = 1) -> Scale {
  var lower = List<Band>(), up_to = 0
  for (width, rate) in steps[..min(steps.size, max_bands - 1)] {
    up_to += Int(width) * stretch + 1
    lower.push(Band { up_to, rate })
  }

  Scale { lower, top_rate }
}

test "a limit belongs to the band below it" {
  incomes: List<Income> = [1, 15_600, 15_601, 53_500, 53_501, 180_000, 180_001, max_income]
  expect incomes.map(income => new_scale().band_of(income)) == [0, 0, 1, 1, 2, 3, 4, 4]
}

test "limits can't repeat or go down" {
  expect not is_ascending([Band { up_to: 500, rate: 1 }, Band { up_to: each(499, 500), rate: 2 }])
}
