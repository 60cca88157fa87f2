// Deleting a draft erases no income or wording that its question didn't count.
import test_tabs { css, open_tab }
import server/scenarios { TestClient, wait }
import ../share/bands { new_scale }
import ../share/figures { Income }
import ../share/tax_year { Span }
import ./examples
import ./main { play }
import ./years
import ./helpers/accounts { invited }
import ./helpers/example_calls {
  details_of, set_income, set_published, set_span, set_usual_income, set_usual_title, set_version,
  title_in, version_in,
}
import ./helpers/offices { budget_office, four_year_office, new_band_office }
import ./helpers/screens { asked_to_delete, asked_to_publish, question }
import ./helpers/year_calls { draft_year, publish_year, withdraw_year }

with scenarios, test_tabs

// ## What the question counts

test "the question on deleting a draft says if a writer's income will be lost" {
  play(() => {
    (tama, wiri) = budget_office()
    expect not question(asked_to_delete(tama, 2028)).contains("income")
    set_income(wiri, 1, 2028, 60_000)
    expect question(asked_to_delete(tama, 2028)).contains("1 example's income will be lost")
  })
}

// How an example may come by its income in 2026–27, whose third band is $53,501 to $78,100.
table Route             | differs: Bool {
  usual                 | false
  fixed_at_usual        | false
  chosen_and_then_usual | false
  chosen                | true
  chosen_unpublished    | true
  taken_over            | true
  fixed_and_left_behind | true
  fixed_where_it_misses | true
}

// Adds an example in a guide where 2025–26 is published, and 2026–27 is about to be.
fn add_with_route(writer: TestClient, route: Route) -> Int {
  income: Income = if route is :fixed_where_it_misses { 50_000 } else { 55_000 }
  number = writer.send(Server.examples.add(details_of("Aroha", :reaches, :third, income)))
  if route is not (:usual | :chosen_unpublished) { set_published(writer, number, true) }
  if route is :taken_over { set_income(writer, number, 2026, 60_000) }
  number
}

test "the question counts each example whose income there isn't its usual one, for any reason" {
  set_time_limit(2m)
  play(() => {
    ((tama, _), (wiri, _)) = (invited("tama", :technical), invited("wiri", :writer))
    publish_year(tama, 2026, new_scale())
    routes: List<Route> = [Route.all[each(0..Route.all.size)], each(:usual, :chosen)]
    numbers = routes.map(route => add_with_route(wiri, route))
    publish_year(tama, 2027, new_scale())
    withdraw_year(tama, 2027)
    for at, route in routes {
      if route is :chosen | :chosen_unpublished | :chosen_and_then_usual {
        set_income(wiri, numbers[at], 2027, 60_000)
      }

      if route is :fixed_and_left_behind | :fixed_where_it_misses | :chosen_and_then_usual {
        set_usual_income(wiri, numbers[at], 60_000)
      }
    }

    said = question(asked_to_delete(tama, 2027))
    expect match routes.count(route => route.differs) {
      0 => not said.contains("income")
      1 => said.contains("1 example's income will be lost")
      else => said.contains("2 examples' incomes will be lost")
    }
  })
}

test "deleting a draft warns of an income that's kept there for an example's return" {
  play(() => {
    (tama, wiri) = new_band_office()
    set_income(wiri, 1, 2028, 40_000)
    set_span(wiri, 1, Span { last: 2027 })
    tab = asked_to_delete(tama, 2028)
    expect tab.has_text(css("dialog"), "1 example's income will be lost")
  })
}

test "a fixed wording is counted, and goes with its year" {
  play(() => {
    (tama, wiri) = new_band_office()
    withdraw_year(tama, 2027)
    set_published(wiri, 1, false)
    for title in ["Second", "Third"] { set_usual_title(wiri, 1, title) }
    tab = asked_to_delete(tama, 2027)
    expect question(tab).contains("1 example's wording will be lost")
    expect not question(tab).contains("income")
    tab.click("Delete")
    draft_year(tama, 2027, new_scale())
    expect title_in(wiri, 1, 2027) == "Third"
  })
}

test "a chosen wording is counted, and still goes out if the question is cancelled" {
  play(() => {
    (tama, wiri) = new_band_office()
    var version = version_in(wiri, 1, 2028)
    version.wording.purpose.target = :fourth
    version.wording.lesson = "The new band saves her tax."
    set_version(wiri, 1, 2028, version)
    tab = asked_to_delete(tama, 2028)
    expect question(tab).contains("1 example's wording will be lost")
    tab.click("Cancel")
    tab.click("Publish 2027–28")
    tab.click("Publish")
    expect open_tab("/?year=2028").texts(css(".lesson")) == ["The new band saves her tax."]
  })
}

// ## Writers at work meanwhile

// Gives Aroha her own income and situation in 2027–28.
fn mend_aroha(writer: TestClient) {
  var version = version_in(writer, 2, 2028)
  version.income = 60_000
  version.wording.story = "Aroha has had a rise."
  set_version(writer, 2, 2028, version)
}

test "a writer's change while the question is open stops a draft from being deleted" {
  play(() => {
    (tama, wiri) = four_year_office()
    tab = asked_to_delete(tama, 2028)
    expect question(tab) == "Delete the draft for 2027–28? Cancel Delete"
    mend_aroha(wiri)
    wait(each(0s, 5s))
    tab.click("Delete")
    expect tab.address() == "/years/2028" and tab.screen().contains("Nothing was deleted, because")
    kept = version_in(wiri, 2, 2028)
    expect kept.income == 60_000 and kept.wording.story == "Aroha has had a rise."

    tab.click("Delete draft")
    for what in ["income", "wording"] {
      expect question(tab).contains("1 example's {what} will be lost")
    }

    tab.click("Delete")
    expect tab.address() == "/years" and tama.send(Server.years.list())[0].year == 2027
  })
}

test "another income stops it though the count is the same, and one that's changed back doesn't" {
  play(() => {
    (tama, wiri) = four_year_office()
    set_income(wiri, 2, 2028, 60_000)
    tab = asked_to_delete(tama, 2028)
    set_income(wiri, 2, 2028, 61_000)
    tab.click("Delete")
    expect tab.address() == "/years/2028" and tab.screen().contains("Nothing was deleted, because")

    tab.click("Delete draft")
    expect question(tab).contains("1 example's income will be lost")
    set_income(wiri, 2, 2028, 62_000)
    set_income(wiri, 2, 2028, 61_000)
    tab.click("Delete")
    expect tab.address() == "/years" and tama.send(Server.years.list())[0].year == 2027
  })
}

test "a writer's change while the question is open doesn't stop a draft from being published" {
  play(() => {
    (tama, wiri) = four_year_office()
    tab = asked_to_publish(tama, 2028)
    mend_aroha(wiri)
    wait(each(0s, 5s))
    tab.click("Publish")
    expect not tama.send(Server.years.one(2028)).is_draft
  })
}
