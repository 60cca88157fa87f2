// Each year's wording. The taxes here were worked out by hand.
import calls { Edit }
import test_tabs { css, open_tab }
import server/scenarios { wait }
import ../share/bands { new_scale, six_bands }
import ./examples
import ./main { play }
import ./review
import ./helpers/accounts { invited }
import ./helpers/example_calls {
  details_of, seen_example, set_published, set_title_in, set_usual_income, set_usual_title,
  title_in, version_in,
}
import ./helpers/offices { new_band_office }
import ./helpers/screens {
  asked_to_publish, corrections_in, give_reason, sent_to_visitors, totals, totals_in,
}
import ./helpers/year_calls { draft_year, publish_draft, withdraw_year }

with scenarios, test_tabs

test "a new usual purpose and title reach the draft, and the published years read as before" {
  play(() => {
    (_, wiri) = new_band_office()
    before = [2026, 2027].map(year => open_tab("/?year={year}").screen())
    tab = wiri.open_tab("/examples/1/edit")
    expect tab.texts(css(".wording-reach"))
      == ["It's used only in 2027–28. Every other year's wording is fixed or chosen."]
    tab.type("Band", "the fourth band")
    tab.type("Title", "Aroha's new band")
    expect tab.is_visible("It makes its point in every year.")
    expect tab.texts(css(".example h2")) == ["Aroha's new band"]
    tab.type("Tax year", "2026–27")
    expect tab.texts(css(".example h2")) == ["Aroha"]
    expect tab.texts(css(".working-range")) == ["Incomes that work in 2026–27: $53,501 to $78,100"]
    tab.click("Save")

    expect tab.texts(css(".example h2")) == ["Aroha's new band"]
    expect totals(tab) == ["$55,000", "$8,360.50"]
    expect tab.count(css(".years .status.success")) == 3
    expect tab.texts(css(".years a:has(.special-wording) strong")) == ["2026–27", "2025–26"]
    tab.click(css(".years a:last-child"))
    expect tab.texts(css(".example h2")) == ["Aroha"]
    expect tab.is_visible("Shows an income that reaches the third band.")

    expect [2026, 2027].map(year => open_tab("/?year={year}").screen()) == before
    expect totals_in(2027) == ["$55,000", "$8,720.50"]
    expect wiri.send(Server.review.miss_counts()).is_empty()
    expect wiri.send(Server.examples.list())[0].missed_years.is_empty()
  })
}

test "fixed wording lasts through a withdrawal and an unpublishing" {
  play(() => {
    (tama, wiri) = new_band_office()
    withdraw_year(tama, 2027)
    set_published(wiri, 1, false)
    for title in ["Second", "Third"] { set_usual_title(wiri, 1, title) }
    expect [2026, 2027, 2028].map(year => title_in(wiri, 1, year)) == ["Aroha", "Aroha", "Third"]
  })
}

test "wording is fixed by whichever of a year and an example is published second" {
  play(() => {
    (tama, wiri) = new_band_office()
    _ = wiri.send(Server.examples.add(details_of("First", :reaches, :third, 60_000)))
    set_usual_title(wiri, 2, "Second")
    set_published(wiri, 2, true)
    set_usual_title(wiri, 2, "Third")
    publish_draft(tama, 2028)
    set_usual_title(wiri, 2, "Fourth")
    draft_year(tama, 2029, new_scale())

    // It misses its point in 2027–28, and is fixed there all the same.
    expect [2027, 2028, 2029].map(year => title_in(wiri, 2, year)) == ["Second", "Third", "Fourth"]
  })
}

// ## Ticking fixed years

test "a typo is mended once, in the usual wording and in the years that are ticked" {
  play(() => {
    (_, wiri) = new_band_office()
    tab = wiri.open_tab("/examples/1/edit")
    expect tab.count(css("input[type=checkbox]")) == 2
    tab.type("The situation", "She earns [income].")
    tab.type("Usual income, in dollars", "40,000")
    tab.click("Use it in 2026–27 too")
    expect tab.has_text(css(".wording-reach"), "It's used only in 2027–28, 2026–27.")
    expect tab.texts(css(".story")) == ["She earns $55,000."]
    tab.click("Save")
    give_reason(tab, "Spelling")
    expect open_tab("/?year=2027").is_visible("She earns $55,000.")
    expect open_tab("/?year=2026").is_visible("She erns $55,000.")

    // The year that took it is still fixed.
    set_usual_title(wiri, 1, "Later")
    expect title_in(wiri, 1, 2027) == "Aroha"
  })
}

test "if it would miss its point in a ticked year, nothing is saved, and that year is named" {
  play(() => {
    (_, wiri) = new_band_office()
    before = wiri.send(Server.examples.one(1))
    tab = wiri.open_tab("/examples/1/edit")
    tab.type("Band", "the fourth band")
    tab.type("Title", "Aroha's new band")
    tab.click("Use it in 2026–27 too")
    expect tab.is_visible("It misses its point in 2026–27.")
    tab.click("Save")
    expect tab.is_visible("This wording would miss its point in 2026–27, so nothing was saved.")
    expect wiri.send(Server.examples.one(1)) == before

    tab.click("Use it in 2026–27 too")
    tab.click("Save")
    expect [2027, 2028].map(year => title_in(wiri, 1, year)) == ["Aroha", "Aroha's new band"]
  })
}

test "only a fixed year can be ticked" {
  play(() => {
    (_, wiri) = new_band_office()
    was = wiri.send(Server.examples.one(1)).details
    ticked = Map.of([each(2028, 2029)], year => (year, was.wording))
    expect wiri.send(Server.examples.save(1, Edit.of(was, was), ticked)) fails e
      and e.code == "ticked_year_changed"
  })
}

test "a tick doesn't overwrite a colleague's newer wording until the writer has been told" {
  play(() => {
    ((tama, wiri), (sina, _)) = (new_band_office(), invited("sina", :writer))
    withdraw_year(tama, 2027)
    set_usual_title(wiri, 1, "Second")
    tab = wiri.open_tab("/examples/1/edit")
    tab.type("Title", "Third")
    tab.click("Use it in 2026–27 too")
    expect tab.has_text(css("form"), "in place of its different wording")

    usual = sina.send(Server.examples.one(1))
    ticked = Map.of([2027], year => (year, usual.special_wordings[year]))
    _ = sina.send(Server.examples.save(1, Edit.of(usual.details, usual.details), ticked))
    wait(15s)
    tab.click("Save")
    expect tab.has_text(css("form"), "The wording for 2026–27 has changed since you ticked it.")
    expect title_in(wiri, 1, 2027) == "Second" and tab.value("Title") == "Third"
    tab.click("Save")
    expect title_in(wiri, 1, 2027) == "Third"
  })
}

// ## Wording for one year

test "a draft gets its own wording from the Review, which visitors only read once it's published" {
  play(() => {
    (tama, wiri) = new_band_office()
    before = sent_to_visitors()
    tab = wiri.open_tab("/review")
    tab.click("Change its wording for 2027–28")
    tab.type("Band", "the fifth band")
    tab.click("Save for 2027–28")
    expect tab.is_visible(
      "$55,000 wouldn't make the point. In 2027–28 it takes $78,101 to $180,000."
    )

    tab.type("Band", "the fourth band")
    tab.type("What to notice", "The new band saves her tax.")
    tab.click("Save for 2027–28")
    expect tab.is_visible("Every example makes its point in 2027–28")
      and tab.is_visible("$8,360.50")
    expect sent_to_visitors() == before

    asked_to_publish(tama, 2028).click("Publish")
    expect open_tab("/?year=2028").texts(css(".lesson")) == ["The new band saves her tax."]
    expect corrections_in(2028).is_empty()

    draft_year(tama, 2029, six_bands())
    expect version_in(wiri, 1, 2029).wording == wiri.send(Server.examples.one(1)).details.wording
    expect wiri.open_tab("/review").is_visible("1 example misses its point in 2028–29")
  })
}

test "a draft keeps its chosen wording, until it's given the usual one and so follows that again" {
  play(() => {
    (_, wiri) = new_band_office()
    tab = wiri.open_tab("/examples/1")
    tab.click("Change its wording for 2027–28")
    tab.type("Title", "Own")
    tab.type("Income, in dollars", "40,000")
    tab.click("Save for 2027–28")
    expect tab.address() == "/examples/1?year=2028" and tab.texts(css(".example h2")) == ["Own"]
    expect tab.texts(css(".years a:has(.special-wording) strong")) == ["2027–28"]
    set_usual_title(wiri, 1, "Second")
    expect title_in(wiri, 1, 2028) == "Own"

    tab.click("Change its wording for 2027–28")
    tab.click("Use the usual wording")
    tab.click("Save for 2027–28")
    set_usual_title(wiri, 1, "Third")
    expect title_in(wiri, 1, 2028) == "Third" and version_in(wiri, 1, 2028).income == 40_000
  })
}

test "mending a fixed year's wording leaves it fixed, and gives a new year nothing" {
  play(() => {
    (tama, wiri) = new_band_office()
    set_usual_title(wiri, 1, "Second")
    set_usual_income(wiri, 1, 60_000)
    set_title_in(wiri, 1, 2027, "Second")
    set_usual_title(wiri, 1, "Third")
    draft_year(tama, 2029, new_scale())
    expect [2027, 2029].map(year => title_in(wiri, 1, year)) == ["Second", "Third"]
    expect [2027, 2029].map(year => version_in(wiri, 1, year).income) == [55_000, 60_000]
  })
}

test "of two writers who word one year, the second is shown the first's change" {
  play(() => {
    ((_, wiri), (sina, _)) = (new_band_office(), invited("sina", :writer))
    (first, second) =
      (wiri.open_tab("/examples/1/years/2028"), sina.open_tab("/examples/1/years/2028"))
    for (tab, title) in [(first, "Wiri's"), (second, "Sina's")] {
      tab.type("Band", "the fourth band")
      tab.type("Title", title)
    }

    first.click("Save for 2027–28")
    second.click("Save for 2027–28")
    expect second.has_text(css("form"), "This changed to “Wiri's” while you were editing")
    expect title_in(wiri, 1, 2028) == "Wiri's"
  })
}

test "a colleague's wording for one year stops the example from being deleted unseen" {
  play(() => {
    (_, wiri) = new_band_office()
    seen = seen_example(wiri, 1)
    set_title_in(wiri, 1, 2027, "Newer")
    expect wiri.send(Server.examples.delete(seen)) fails e and e.code == "changed_elsewhere"
  })
}
