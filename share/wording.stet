// What a writer says about an example. Its figures are placeholders such as [income], so that the
// words keep up with the arithmetic.
import ./figures { Income, dollars, money, percent }
import ./purpose { Purpose, ordinal }
import ./tax_year
import ./working { Working }

pub type Title = Text
  where not it.is_blank() and it.char_count() <= 100, "Enter a title of up to 100 characters."

pub type Prose = Text where it.char_count() <= 2_000, "Keep this to 2,000 characters."

// The `story` goes above the arithmetic, and the `lesson` below it.
pub data Wording { title: Title, purpose: Purpose, story: Prose, lesson: Prose }

// What an example is in one year.
pub data Version { wording: Wording, income: Income }

pub fn Wording.all_text(self) -> Text { "{@title}\n{@story}\n{@lesson}" }

pub table Placeholder | tag: Str {
  income              | "[income]"
  year                | "[year]"
  tax                 | "[tax]"
  after_tax           | "[after tax]"
  average_rate        | "[average rate]"
  band                | "[band]"
  band_rate           | "[band rate]"
  threshold           | "[threshold]"
  income_in_band      | "[income in band]"
}

// The band is the one that the income lands in, and the threshold is the limit below that.
pub fn Placeholder.figure(self, working: Working, year: Int) -> Text {
  line = working.last_line()
  match self {
    :income => dollars(working.income)
    :year => tax_year.label(year)
    :tax => money(working.tax)
    :after_tax => money(working.after_tax())
    :average_rate => percent(working.average_rate())
    :band => ordinal(working.lines.size - 1)
    :band_rate => percent(line.rate)
    :threshold => dollars(line.first - 1)
    :income_in_band => dollars(line.dollars)
  }
}

pub fn fill_in(prose: Str, working: Working, year: Int) -> Text {
  var filled = Text(prose)
  for placeholder in Placeholder.all {
    filled = filled.replace(placeholder.tag, placeholder.figure(working, year))
  }

  filled
}

const digits = ascii_set("0123456789")
const separators = ascii_set(",.")
const in_number = ascii_set("0123456789,.")

const signs: List<Text> = ["$", "$ ", "$."]

const units: List<Text> = [
  "%", " %", " percent", " per cent", " dollar", " dollars", "k", " cent", " cents", "c",
]

// The amounts and rates that were typed by hand, and so won't follow a change of rates. Those are
// the numbers that have a dollar sign or a unit, or are too long to be a year or an age.
pub fn typed_figures(prose: Str) -> List<Text> {
  text = prose.replace("\u{a0}", " ")  // Pasted text often has a no-break space before a unit.
  var found = List<Text>(), end = 0
  while text[end..].bytes.find_in(digits) is some(gap) {
    start = end + gap
    number = text[start..text.bytes.skip(start, in_number)].trim_end_chars(separators)
    end = start + number.size
    sign = signs.first_where(it => text[..start].ends_with(it)) else ""
    unit = units.first_where(it => begins_with_word(text[end..], it)) else ""
    if sign != "" or unit != "" or number.size > 4 { found.push("{sign}{number}{unit}") }
  }

  found
}

fn begins_with_word(text: Str, word: Str) -> Bool {
  start = text.first_bytes(word.size + 1).lower_ascii()
  start.starts_with(word) and start.bytes.get(word.size) is not some('a'..='z')
}

// Whatever is in square brackets.
pub fn tags(prose: Str) -> List<Text> {
  var found = List<Text>()
  for piece in prose.split('[').list()[1..] {
    if piece.cut(']') is (name, some(_)) { found.push("[{name}]") }
  }

  found
}

// The tags that aren't placeholders, and so may be misspelled ones.
pub fn unknown_tags(prose: Str) -> List<Text> {
  tags(prose).filter(tag => not Placeholder.all.any(placeholder => placeholder.tag == tag))
}
