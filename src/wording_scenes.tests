// Each year's wording. The taxes here were worked out by hand.
import calls { Edit }
import test_tabs { css, open_tab }
import server/scenarios { TestClient }
import ../share/bands { new_scale }
import ../share/wording { Title }
import ./examples { details_of, set_published }
import ./main { play }
import ./span_scenes { new_band_office, totals_in }
import ./years { draft_year, seen_year }
import ./review

with scenarios, test_tabs

pub fn set_title(writer: TestClient, number: Int, title: Title) {
  was = writer.send(Server.examples.one(number)).details
  var now = copy was
  now.wording.title = title
  _ = writer.send(Server.examples.save(number, Edit.of(was, now)))
}

pub fn title_in(staff: TestClient, number: Int, year: Int) -> Text? {
  report = try staff.send(Server.review.for_year(year))
  (report.misses + report.fits + report.absent).first_where(
    it => it.number == number
  )?.wording.title
}

test "a new usual purpose and title reach the draft, and the published years read as before" {
  play(() => {
    (_, wiri) = new_band_office()
    before = [2026, 2027].map(year => open_tab("/?year={year}").screen())
    tab = wiri.open_tab("/examples/1/edit")
    expect tab.texts(css(".wording-reach"))
      == ["It's used only in 2027–28. Every other year's wording is fixed or chosen."]
    tab.type("Band", "the fourth band")
    tab.type("Title", "Aroha's new band")
    expect tab.is_visible("It makes its point in every year.")
    expect tab.texts(css(".example h2")) == ["Aroha's new band"]
    tab.type("Tax year", "2026–27")
    expect tab.texts(css(".example h2")) == ["Aroha"]
    expect tab.texts(css(".working-range")) == ["Incomes that work in 2026–27: $53,501 to $78,100"]
    tab.click("Save")

    expect tab.texts(css(".example h2")) == ["Aroha's new band"]
    expect tab.texts(css("tfoot td")) == ["$55,000", "$8,360.50"]
    expect tab.count(css(".years .status.success")) == 3
    expect tab.texts(css(".years a:has(.own-wording) strong")) == ["2026–27", "2025–26"]
    tab.click(css(".years a:last-child"))
    expect tab.texts(css(".example h2")) == ["Aroha"]
    expect tab.is_visible("Shows an income that reaches the third band.")

    expect [2026, 2027].map(year => open_tab("/?year={year}").screen()) == before
    expect totals_in(2027) == ["$55,000", "$8,720.50"]
    expect wiri.send(Server.review.miss_counts()).is_empty()
    expect wiri.send(Server.examples.list())[0].missed_years.is_empty()
  })
}

test "fixed wording lasts through a withdrawal and an unpublishing, and goes with its year" {
  play(() => {
    (tama, wiri) = new_band_office()
    tama.send(Server.years.withdraw(seen_year(tama, 2027)))
    set_published(wiri, 1, false)
    for title in ["Second", "Third"] { set_title(wiri, 1, title) }
    expect [2026, 2027, 2028].map(year => title_in(wiri, 1, year)) == ["Aroha", "Aroha", "Third"]

    tab = tama.open_tab("/years/2027")
    tab.click("Delete draft")
    expect tab.has_text(css("dialog"), "1 example's wording will be lost")
    expect not tab.has_text(css("dialog"), "income")
    tab.click("Delete")
    draft_year(tama, 2027, new_scale())
    expect title_in(wiri, 1, 2027) == "Third"
  })
}

test "wording is fixed by whichever of a year and an example is published second" {
  play(() => {
    (tama, wiri) = new_band_office()
    _ = wiri.send(Server.examples.add(details_of("First", :reaches, :third, 60_000)))
    set_title(wiri, 2, "Second")
    set_published(wiri, 2, true)
    set_title(wiri, 2, "Third")
    tama.send(Server.years.publish(seen_year(tama, 2028)))
    set_title(wiri, 2, "Fourth")
    draft_year(tama, 2029, new_scale())

    // It misses its point in 2027–28, and is fixed there all the same.
    expect [2027, 2028, 2029].map(year => title_in(wiri, 2, year)) == ["Second", "Third", "Fourth"]
  })
}
