// A year's income bands. Only the limits between them are entered, so there's no way to write down
// a gap or an overlap. In code, bands are counted from 0.
import ./figures { Income, Rate, dollars, max_income, percent }

pub const max_bands = 12

// The last dollar of a band. It's below the greatest income, so the top band can always be reached.
pub type Limit = Int where 1 <= it < max_income, "Enter whole dollars, from $1 to $999,999,999."

pub data Band { up_to: Limit, rate: Rate }

// `lower` has every band but the top one, which has no limit.
pub data Scale { lower: List<Band>, top_rate: Rate }
  where lower.size < max_bands, "A year can have up to 12 bands.",
    is_ascending(lower), "Each band has to end higher than the one before it."

pub type Source = Text where it.char_count() <= 200, "Keep the source to 200 characters."

// What technical staff enter for a year. `source` says where the figures came from.
pub data Rates { scale: Scale, source: Source = "" }

pub fn is_ascending(lower: [Band]) -> Bool {
  claim result == every b in 0..lower.size {
    every a in 0..b { lower[a].up_to < lower[b].up_to }
  }

  for i in 1..lower.size {
    if lower[i - 1].up_to >= lower[i].up_to { return false }
  }

  true
}

pub fn Scale.band_count(self) -> Int { @lower.size + 1 }
pub fn Scale.top_band(self) -> Int { @lower.size }

pub fn Scale.first_dollar(self, band: Int) -> Int {
  if band == 0 { 1 } else { @lower[band - 1].up_to + 1 }
}

pub fn Scale.last_dollar(self, band: Int) -> Int {
  if band == @top_band() { max_income } else { @lower[band].up_to }
}

pub fn Scale.rate(self, band: Int) -> Rate {
  if band == @top_band() { @top_rate } else { @lower[band].rate }
}

pub fn Scale.range_text(self, band: Int) -> Text {
  first = dollars(@first_dollar(band))
  if band == @top_band() { "{first} and over" } else { "{first} to {dollars(@last_dollar(band))}" }
}

pub fn Scale.band_text(self, band: Int) -> Text { "{@range_text(band)} at {percent(@rate(band))}" }

// What it means for the nth dollar of an income to fall in a band: it's over the limit below, and
// isn't over the band's own. Claims use this, and the code doesn't.
pub spec fn Scale.holds(self, band: Int, dollar: Int) -> Bool {
  0 <= band <= @lower.size
    and dollar >= 1
    and (band == 0 or dollar > @lower[band - 1].up_to)
    and (band == @lower.size or dollar <= @lower[band].up_to)
}

// The band that an income lands in, which is the one that has its last dollar.
pub fn Scale.band_of(self, income: Income) -> Int {
  // Every dollar falls in exactly one band.
  claim @holds(result, income)
  claim every band: Int {
    if @holds(band, income) { band == result }
  }

  @lower.find_where(band => income <= band.up_to) else @top_band()
}
