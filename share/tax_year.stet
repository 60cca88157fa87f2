// A tax year runs from 1 April to 31 March, and is known by the calendar year in which it ends.
import time

pub type TaxYear = Int where 1900 <= it <= 2999, "Enter the year in which it ends, such as 2028."

// The years that an example is in the guide for. Either end may be left open.
pub data Span { first: TaxYear? = none, last: TaxYear? = none }
  where (first else 1900) <= (last else 2999), "The first year can't be after the last."

pub fn Span.has(self, year: Int) -> Bool { (@first else year) <= year <= (@last else year) }

// As in "2026–27".
pub fn label(year: Int) -> Text { "{year - 1}–{(year % 100).zero_pad(2)}" }

pub fn labels(years: [Int]) -> Text { years.map(label).join(", ") }

pub fn dates(year: Int) -> Text { "1 April {year - 1} to 31 March {year}" }

pub fn containing(moment: Moment) -> Int {
  // When 1 April begins, New Zealand is always on daylight time, 13 hours ahead of UTC.
  day = time.date(moment + 13h)
  if day.month >= 4 { day.year + 1 } else { day.year }
}

// The one of `years` that's closest to `wanted`, or the earlier if two are as close.
pub fn nearest(years: [Int], wanted: Int) -> Int? {
  years.min_by(year => ((year - wanted).abs(), year))
}

expect label(2027) == "2026–27" and label(2000) == "1999–00"
expect nearest([2029, 2027, 2025], 2027) == 2027 and nearest([2029, 2025], 2027) == 2025
expect nearest([], 2027) is none
expect [2026, 2027, 2028].filter(year => Span { first: 2027 }.has(year)) == [2027, 2028]
expect [2026, 2027, 2028].filter(year => Span { last: 2027 }.has(year)) == [2026, 2027]

test "the year turns at midnight in New Zealand, and not in UTC" {
  midnight = time.parse("2027-04-01T00:00:00+13:00") else panic("that's a time")
  expect containing(midnight - 1s) == 2027 and containing(midnight) == 2028
}
