// What a writer says about an example. Its figures are placeholders such as [income], so that the
// words keep up with the arithmetic.
import ./figures { dollars, money, percent }
import ./purpose { Purpose, ordinal }
import ./tax_year
import ./working { Working }

pub type Title = Text
  where not it.is_blank() and it.char_count() <= 100, "Enter a title of up to 100 characters."

pub type Prose = Text where it.char_count() <= 2_000, "Keep this to 2,000 characters."

// The `story` goes above the arithmetic, and the `lesson` below it.
pub data Wording { title: Title, purpose: Purpose, story: Prose, lesson: Prose }

pub fn Wording.all_text(self) -> Text { "{@title}\n{@story}\n{@lesson}" }

pub table Placeholder | tag: Str {
  income              | "[income]"
  year                | "[year]"
  tax                 | "[tax]"
  after_tax           | "[after tax]"
  average_rate        | "[average rate]"
  band                | "[band]"
  band_rate           | "[band rate]"
  threshold           | "[threshold]"
  income_in_band      | "[income in band]"
}

// The band is the one that the income lands in, and the threshold is the limit below that.
pub fn Placeholder.figure(self, working: Working, year: Int) -> Text {
  line = working.last_line()
  match self {
    :income => dollars(working.income)
    :year => tax_year.label(year)
    :tax => money(working.tax)
    :after_tax => money(working.after_tax())
    :average_rate => percent(working.average_rate())
    :band => ordinal(working.lines.size - 1)
    :band_rate => percent(line.rate)
    :threshold => dollars(line.first - 1)
    :income_in_band => dollars(line.dollars)
  }
}

pub fn fill_in(prose: Str, working: Working, year: Int) -> Text {
  var filled = Text(prose)
  for placeholder in Placeholder.all {
    filled = filled.replace(placeholder.tag, placeholder.figure(working, year))
  }

  filled
}

// The amounts and rates that were typed by hand, and so won't follow a change of rates.
pub fn typed_figures(prose: Str) -> List<Text> {
  var found = List<Text>()
  for word in prose.words() {
    has_digit = word.bytes.any(byte => byte.is_digit())
    if has_digit and (word.has('$') or word.has('%')) {
      found.push(word.strip_suffix(".") else word.strip_suffix(",") else word)
    }
  }

  found
}

// Whatever is in square brackets but isn't a placeholder, and so may be a misspelled one.
pub fn unknown_tags(prose: Str) -> List<Text> {
  var found = List<Text>()
  for piece in prose.split('[').list()[1..] {
    (name, some(_)) = piece.cut(']') else continue
    tag: Text = "[{name}]"
    if not Placeholder.all.any(placeholder => placeholder.tag == tag) { found.push(tag) }
  }

  found
}
