// Two people change the same thing. Before the second chooses, they're told what Keep mine
// replaces.
import test_tabs { BrowserTab, css }
import server/scenarios { TestClient, wait }
import ../share/bands { Band, Scale, dearer_scale, scale_of }
import ../share/figures { dollars, percent }
import ./main { play }
import ./years
import ./helpers/accounts { invited }
import ./helpers/offices { four_year_office }
import ./helpers/year_calls { change_of, draft_year }

with scenarios, test_tabs

// Tama types 11% for band 1 of 2027–28, and presses Save after Mei has saved `theirs`.
fn clash_with(theirs: Scale) -> (TestClient, BrowserTab) {
  ((tama, _), (mei, _)) = (four_year_office(), invited("mei", :technical))
  tab = tama.open_tab("/years/2028")
  tab.type("Rate of band 1", "11")
  _ = mei.send(Server.years.save(2028, change_of(dearer_scale(), theirs)))
  wait(each(0s, 5s))
  tab.click("Save draft")
  expect saved_scale(tama) == theirs and not tab.screen().contains("Scale lower")
  (tama, tab)
}

fn saved_scale(staff: TestClient) -> Scale { staff.send(Server.years.one(2028)).rates.scale }

test "Keep mine says that it would replace a colleague's limit, and then does just that" {
  play(() => {
    theirs = scale_of([(15_600, 10.5), (53_500, 17.5), (80_000, 31), (180_000, 33)], 39)
    (tama, tab) = clash_with(theirs)
    expect tab.texts(css(".clash li")) == [
      "Keep mine would replace band 1's rate of 10.5% with 11%.",
      "Keep mine would replace band 3's limit of $80,000 with $78,100.",
    ]

    keeps_mine = each(true, false)
    tab.click(if keeps_mine { "Keep mine" } else { "Use theirs" })
    tab.click("Save draft")
    mine = scale_of([(15_600, 11), (53_500, 17.5), (78_100, 31), (180_000, 33)], 39)
    expect saved_scale(tama) == (if keeps_mine { mine } else { theirs })
    expect tab.count(css(".clash")) == 0
  })
}

test "if a colleague has added a band, both sets are shown whole" {
  play(() => {
    (_, tab) = clash_with(
      scale_of([(15_600, 10.5), (53_500, 17.5), (78_100, 31), (180_000, 33), (250_000, 36)], 39)
    )
    shared: List<Text> = [
      "$15,601 to $53,500 at 17.5%",
      "$53,501 to $78,100 at 31%",
      "$78,101 to $180,000 at 33%",
    ]
    expect tab.texts(css(".clash .theirs li"))
      == ["$1 to $15,600 at 10.5%"]
        + shared
        + ["$180,001 to $250,000 at 36%", "$250,001 and over at 39%"]
    expect tab.texts(css(".clash .mine li"))
      == ["$1 to $15,600 at 11%"] + shared + ["$180,001 and over at 39%"]
  })
}

test "Keep mine leaves a top rate that only the colleague changed, and shows that first" {
  play(() => {
    (tama, tab) = clash_with(
      scale_of([(15_600, 10.5), (53_500, 17.5), (78_100, 31), (180_000, 33), (250_000, 39)], 45)
    )
    expect tab.texts(css(".clash .theirs li")).last() == "$250,001 and over at 45%"
    expect tab.texts(css(".clash .mine li")).last() == "$180,001 and over at 45%"
    tab.click("Keep mine")
    tab.click("Save draft")
    expect saved_scale(tama)
      == scale_of([(15_600, 11), (53_500, 17.5), (78_100, 31), (180_000, 33)], 45)
  })
}

test "the question keeps up with the form and the colleague until it's answered" {
  play(() => {
    theirs = scale_of([(15_600, 10.5), (53_500, 17.5), (80_000, 31), (180_000, 33)], 39)
    (tama, tab) = clash_with(theirs)
    tab.type("Limit of band 3", "")
    expect tab.texts(css(".clash .theirs li")).has("$53,501 to $80,000 at 31%")

    tab.type("Limit of band 3", "79000")
    _ = tama.send(Server.years.save(2028, change_of(theirs, changed(theirs, :limit))))
    wait(5s)

    // That takes the old question away, and Save asks afresh however often it's pressed.
    for _ in 0..2 { tab.click("Save draft") }
    expect saved_scale(tama) == changed(theirs, :limit)
    expect tab.texts(css(".clash li")) == [
      "Keep mine would replace band 1's rate of 10.5% with 11%.",
      "Keep mine would replace band 2's limit of $55,000 with $53,500.",
      "Keep mine would replace band 3's limit of $80,000 with $79,000.",
    ]
  })
}

// ## Any two changes to a year's rates

type Change = limit | rate | top_rate | add_band | add_top_band | remove_band | rate_and_top_rate

fn type_change(tab: BrowserTab, change: Change) {
  match change {
    :limit => tab.type("Limit of band 2", "54000")
    :rate | :rate_and_top_rate => tab.type("Rate of band 1", "11")
    :add_band | :add_top_band => {
      tab.click("Add a band")
      tab.type("Limit of band 5", "300000")
      tab.type("Rate of band 5", "37")
    }
    :remove_band => tab.click("Remove band 4")
    :top_rate => {}
  }

  if change is :top_rate | :rate_and_top_rate { tab.type("Rate of band 5", "40") }
  if change is :add_top_band { tab.type("Rate of band 6", "40") }
}

// The colleague's figures are never the ones that are typed above.
fn changed(scale: Scale, change: Change) -> Scale {
  var lower = copy scale.lower
  match change {
    :limit => lower[1].up_to += 1_500
    :rate | :rate_and_top_rate => lower[2].rate += 0.25
    :add_band | :add_top_band => lower.push(Band { up_to: 250_000, rate: 36 })
    :remove_band => _ = lower.remove(0)
    :top_rate => {}
  }

  moves_top = change is :top_rate | :add_top_band | :rate_and_top_rate
  Scale { lower, top_rate: if moves_top { scale.top_rate + 6 } else { scale.top_rate } }
}

// What someone has to have been told, if `saved` has lost any of a colleague's change to `was`.
fn owed(was: Scale, theirs: Scale, saved: Scale) -> List<Text> {
  loses_lower = theirs.lower != was.lower and saved.lower != theirs.lower
  loses_top = theirs.top_rate != was.top_rate and saved.top_rate != theirs.top_rate
  var words = List<Text>()
  if not loses_lower and not loses_top { return words }
  if theirs.lower.size != saved.lower.size {
    for scale in [theirs, saved] {
      words.push(
        List
          .filled_by(
            scale.band_count(),
            at => "{scale.range_text(at)} at {percent(scale.rate(at))}",
          )
          .join(" ")
      )
    }

    return words
  }

  for at in 0..theirs.band_count() {
    if not (if at == theirs.top_band() { loses_top } else { loses_lower }) { continue }
    figures = [
      ("limit", dollars(theirs.last_dollar(at)), dollars(saved.last_dollar(at))),
      ("rate", percent(theirs.rate(at)), percent(saved.rate(at))),
    ]
    for (what, their_figure, mine) in figures {
      if their_figure != mine {
        words.push("band {at + 1}'s {what} of {their_figure} with {mine}")
      }
    }
  }

  words
}

// Gives all that the form said beforehand.
fn keep_mine_throughout(tab: BrowserTab) -> Text {
  said = tab.texts(css("form")).join(" ")
  for target in [css(".top-rate button", text: "Keep mine"), css("button", text: "Keep mine")] {
    if tab.count(target) > 0 { tab.click(target) }
  }

  said
}

test "whatever two people do to the bands, nothing of the colleague's is replaced unannounced" {
  set_time_limit(5m)
  play(() => {
    ((tama, _), (mei, _)) = (invited("tama", :technical), invited("mei", :technical))
    draft_year(tama, 2028, dearer_scale())
    tab = tama.open_tab("/years/2028")
    type_change(tab, Change.all[each(0..Change.all.size)])
    var theirs = changed(dearer_scale(), Change.all[each(0..Change.all.size)])
    _ = mei.send(Server.years.save(2028, change_of(dearer_scale(), theirs)))
    tab.click("Save draft")
    var said = keep_mine_throughout(tab)

    // An answer doesn't cover a change that comes after it.
    var was = dearer_scale()
    if each(false, true) {
      (was, theirs) = (copy theirs, changed(theirs, :limit))
      _ = mei.send(Server.years.save(2028, change_of(was, theirs)))
      tab.click("Save draft")
      said = keep_mine_throughout(tab)
    }

    expect saved_scale(tama) == theirs and not said.contains("Scale")
    tab.click("Save draft")
    expect tab.is_visible("The draft is saved.")
    for words in owed(was, theirs, saved_scale(tama)) { expect said.contains(words) }
  })
}

// ## Every other field that two people can change

table Field  | address: Str             | label: Str                   | theirs: Str      | mine: Str {
  source     | "/years/2028"            | "Source"                     | "The Act"        | "A notice"
  title      | "/examples/2/edit"       | "Title"                      | "Aroha Rata"     | "Dr Rata"
  aim        | "/examples/2/edit"       | "It shows an income that"    | "exactly fills"  | "only just enters"
  band       | "/examples/2/edit"       | "Band"                       | "the first band" | "the second band"
  income     | "/examples/2/edit"       | "Usual income, in dollars"   | "61000"          | "62000"
  story      | "/examples/2/edit"       | "The situation"              | "She nurses."    | "She farms."
  lesson     | "/examples/2/edit"       | "What to notice"             | "It's less."     | "It's more."
  last_year  | "/examples/2/edit"       | "Last year, ending 31 March" | "2031"           | "2032"
  own_story  | "/examples/2/years/2028" | "The situation"              | "She nurses."    | "She farms."
  own_income | "/examples/2/years/2028" | "Income, in dollars"         | "61000"          | "62000"
}

test "in any other field, Keep mine is offered beside what the colleague saved there" {
  set_time_limit(2m)
  play(() => {
    ((tama, wiri), field) = (four_year_office(), Field.all[each(0..Field.all.size)])
    (colleague, _) = invited("mei", if field is :source { :technical } else { :writer })
    mine = (if field is :source { tama } else { wiri }).open_tab(field.address)
    theirs = colleague.open_tab(field.address)
    mine.type(field.label, field.mine)
    theirs.type(field.label, field.theirs)
    for tab in [theirs, mine] { tab.click(css("form button.primary")) }
    expect mine.is_visible("Keep mine") and mine.screen().contains("changed to “{field.theirs}”")
  })
}
