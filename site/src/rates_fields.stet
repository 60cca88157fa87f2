// The fields for a year's bands, which the forms for a new year and for a draft share.
import editing { Draft }
import icons { Icon }
import ../../share/bands { Band, Rates, Scale, max_bands }
import ../../share/figures { Rate, dollars }
import ./band_views { BandNumber }

pub view RatesFields(edit rates: Draft<Rates>) {
  <div class="band-rows">
    <div class="band-row muted" aria-hidden="true">
      <span></span>
      <span class="wide-only">"From"</span>
      <span>"Up to"</span>
      <span>"Rate"</span>
    </div>
    for band in 0..@rates.scale.lower.size { <BandRow scale={edit @rates.scale} band={band}/> }

    // Outside the loop, its field stays when a band comes or goes, and so does a question about it.
    <BandRow scale={edit @rates.scale} band={@rates.scale.lower.size}/>
    <div>
      <button
        type="button"
        class="ghost"
        disabled={is_full(@rates.scale)}
        on.click={_ = @rates.scale.lower.add()}
      >
        <Icon name={icons.plus}/>"Add a band"
      </button>
    </div>
  </div>
  <div>
    <label>
      "Source"
      <input value={edit @rates.source} placeholder="The Act or notice that sets these rates"/>
    </label>
  </div>
}

view BandRow(edit scale: Draft<Scale>, band: Int) {
  live name = "band {band + 1}"
  live limit_below: Int? = if band == 0 { 0 } else { @scale.lower.get(band - 1)?.up_to.value() }

  <div class="band-row">
    <BandNumber band={band}/>
    <span class="from wide-only">
      if @limit_below is some(limit) { "{dollars(limit + 1)}" } else { "…" }
    </span>
    if band < @scale.lower.size {
      <WithUnit>
        <span>"$"</span>
        <input
          aria-label="Limit of {@name}"
          inputmode="numeric"
          value={edit @scale.lower[band].up_to}
        />
      </WithUnit>
      // allow(old-index): A row stands for a position, and its field never waits.
      <RateField name={@name} rate={edit @scale.lower[band].rate}/>
      <RowButtons scale={edit @scale} band={band}/>
    } else {
      <span class="muted">"No limit"</span>
      <RateField name={@name} rate={edit @scale.top_rate}/>
    }
    if @limit_below is some(below)
        and @scale.lower.get(band)?.up_to.value() is some(limit)
        and limit <= below {
      <small class="danger out-of-order">
        "This has to be over {dollars(below)}, where band {band} ends."
      </small>
    }
  </div>
}

fn is_full(scale: Draft<Scale>) -> Bool { scale.lower.size + 1 >= max_bands }

view RowButtons(edit scale: Draft<Scale>, band: Int) {
  <div class="buttons">
    <button
      type="button"
      class="ghost icon"
      aria-label="Add a band before band {band + 1}"
      title="Add a band before this one"
      disabled={is_full(@scale)}
      on.click={@scale.lower.insert(band, Draft<Band>.blank())}
    >
      <Icon name={icons.plus}/>
    </button>

    // The next band moves up under the pointer, so a double click would remove that too.
    <button
      type="button"
      class="ghost icon"
      aria-label="Remove band {band + 1}"
      title="Remove this band"
      on.click={if event.click_count < 2 { _ = @scale.lower.remove(band) }}
    >
      <Icon name={icons.x}/>
    </button>
  </div>
}

view RateField(name: Str, edit rate: Draft<Rate>) {
  <WithUnit>
    <input aria-label="Rate of {name}" inputmode="decimal" value={edit @rate}/>
    <span>"%"</span>
  </WithUnit>
}

// A field's error goes after its label, so having one keeps the error out of the box.
view WithUnit(children: view()) {
  <div><label><span class="input">children()</span></label></div>
}
