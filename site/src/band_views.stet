// Ways of drawing a year's bands.
import ../../share/bands { Scale }
import ../../share/figures { percent }

pub view BandList(scale: Scale) {
  <ol class="bands">
    for band in 0..scale.band_count() {
      <li>
        <BandNumber band={band}/>
        <span class="range">{scale.range_text(band)}</span>
        <strong class="number">{percent(scale.rate(band))}</strong>
      </li>
    }
  </ol>
}

pub view BandNumber(band: Int) { <span class="band-number">"{band + 1}"</span> }
