// Ways of drawing a year's bands.
import ../../share/bands { Scale }
import ../../share/figures { Income, dollars, percent }
import ../../share/purpose { ordinal }

pub view BandList(scale: Scale) {
  <ol class="bands">
    for band in 0..scale.band_count() {
      <li>
        <BandNumber band={band}/>
        <span class="range">{scale.range_text(band)}</span>
        <strong class="number">{percent(scale.rate(band))}</strong>
      </li>
    }
  </ol>
}

pub view BandNumber(band: Int) { <span class="band-number">"{band + 1}"</span> }

// Draws the bands side by side, each filled as far as the income fills it. They're all one width,
// since real ones can differ a hundredfold. `intended` marks the band that an example is about.
pub view BandBar(scale: Scale, income: Income, intended: Int? = none) {
  live landing = ordinal(scale.band_of(income))

  <div
    class="band-bar"
    class.crowded={scale.band_count() > 5}
    role="img"
    aria-label="{dollars(income)} lands in the {@landing} band"
  >
    for band in 0..scale.band_count() {
      <div class="band" class.intended={intended == band}>
        <span class="rate">{percent(scale.rate(band))}</span>
        <div class="track">
          <div class="fill" style.width="{filled_percent(scale, band, income)}%"></div>
        </div>
        if band < scale.top_band() {
          <span class="limit">{dollars(scale.last_dollar(band))}</span>
        }
      </div>
    }
  </div>
}

// A band that's nearly empty or nearly full mustn't look as if it's quite so.
fn filled_percent(scale: Scale, band: Int, income: Income) -> Int {
  (first, last) = (scale.first_dollar(band), scale.last_dollar(band))
  if income < first { return 0 }
  if income >= last and band < scale.top_band() { return 100 }

  // The top band has no end, so it shows its share of the income.
  room = if band == scale.top_band() { income } else { last - first + 1 }
  ((income - first + 1) * 100 / room).clamp(4, 96)
}
