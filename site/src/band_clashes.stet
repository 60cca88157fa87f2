// The question that's asked when a colleague has changed the bands that someone is editing.
import notices { Notice, Notices }
import ../../share/bands { Scale }
import ../../share/figures { dollars, percent }

// A form asks about these two parts of its bands separately.
const lower_bands = "scale.lower"
const top_rate = "scale.top_rate"

// Goes inside the form. `mine` is none while the form has a mistake in it.
pub view BandClashes(theirs: Scale, mine: Scale?) {
  <Notices class="clashes">
    // Stet shows any other notice in its usual way.
    view show(notice) {
      is_choice = notice.choices.any(it => it.choice is :keep_mine)
      if is_choice and (notice.field == lower_bands or notice.field == top_rate) {
        <Clash notice={notice} theirs={theirs} mine={mine}/>
      }
    }
  </Notices>
}

view Clash(notice: Notice, theirs: Scale, mine: Scale?) {
  live is_top = notice.field == top_rate

  // The other question shows the whole sets, if there is one.
  live shows_sets = not @is_top or not notices.all.any(it => it.field == lower_bands)

  <div class="clash" class.top-rate={@is_top}>
    <strong>
      "A colleague changed {if @is_top { "the top rate" } else { "these bands" }} while you were editing."
    </strong>
    match mine {
      none => {
        <p>"Keep mine would replace their figures with those in the form."</p>
        <WholeSet class="theirs" label="Theirs" scale={theirs}/>
      }
      some(typed) if typed.band_count() != theirs.band_count() and @shows_sets => {
        <p>
          "Keep mine would replace their {theirs.band_count().with_noun("band", "bands")} with your {typed.band_count()}."
        </p>
        <div class="columns">
          <WholeSet class="theirs" label="Theirs" scale={theirs}/>
          <WholeSet class="mine" label="Mine" scale={typed}/>
        </div>
      }
      some(typed) => <ul>
        for figure in replaced(theirs, typed, @is_top) {
          <li>"Keep mine would replace {figure}."</li>
        }
      </ul>
    }
    <div class="row"><notices.Buttons notice={notice}/></div>
  </div>
}

view WholeSet(label: Str, scale: Scale, ...div) {
  <div ...>
    <small class="muted">{label}</small>
    <ul>
      for band in 0..scale.band_count() { <li>{scale.band_text(band)}</li> }
    </ul>
  </div>
}

// Each figure that differs in one part. The lower bands are only compared if they pair up.
fn replaced(theirs: Scale, mine: Scale, is_top: Bool) -> List<Text> {
  var figures = List<(Int, Text, Text, Text)>()
  if is_top {
    figures.push((theirs.top_band(), "rate", percent(theirs.top_rate), percent(mine.top_rate)))
  } else {
    for band, their in theirs.lower {
      figures.push((band, "limit", dollars(their.up_to), dollars(mine.lower[band].up_to)))
      figures.push((band, "rate", percent(their.rate), percent(mine.lower[band].rate)))
    }
  }

  figures
    .filter(((_, _, was, now)) => was != now)
    .map(((band, what, was, now)) => "band {band + 1}'s {what} of {was} with {now}")
}
