// An example's first and last years. The taxes here were worked out by hand.
import calls
import test_tabs { css, open_tab }
import server/scenarios
import ../share/bands { new_scale }
import ../share/tax_year { Span }
import ./examples
import ./main { play }
import ./helpers/example_calls { incomes_of, set_income, set_span, set_usual_income }
import ./helpers/offices { four_year_office, new_band_office }
import ./helpers/screens { corrections_in, first_year, give_reason, last_year, totals, totals_in }
import ./helpers/year_calls { draft_year, publish_draft }

with scenarios, test_tabs

test "an example that starts in a draft is hidden from visitors until its first year is moved" {
  play(() => {
    (_, wiri) = new_band_office()
    tab = wiri.open_tab("/examples/new")
    tab.type("Title", "Hemi")
    tab.type("Band", "the second band")
    tab.type("Usual income, in dollars", "20,000")
    tab.type(first_year, "2028")
    expect tab.is_visible("That's 2027–28.") and tab.is_visible("It's used in 2027–28.")
    tab.click("Save")
    tab.click("Publish")
    expect tab.is_visible("Published") and totals(tab) == ["$20,000", "$2,298.00"]
    expect tab.texts(css(".years .status"))
      == ["Makes its point", "Not in this year", "Not in this year"]

    visitor = open_tab("/?year=2026")
    visitor.visit("/?year=2027")
    for secret in ["Hemi", "20000"] { expect not visitor.received_text().contains(secret) }

    tab.click("Edit")
    tab.type(first_year, "2027")
    tab.click("Save")
    expect tab.texts(css("dialog p"))
      == ["Visitors will see it straight away, with an income of $20,000 in 2026–27."]
    give_reason(tab, "It applies already")
    expect corrections_in(2027)[1..] == ["Example 2, “Hemi”, was added.", "It applies already"]
    expect corrections_in(2026).is_empty()
    expect totals_in(2027) == ["$55,000", "$8,720.50", "$20,000", "$2,408.00"]
    expect totals_in(2026) == ["$55,000", "$8,720.50"]

    tab.click("Edit")
    expect tab.has_text(css("form"), "It's used only in 2027–28. Every other year's income")
    tab.type("Usual income, in dollars", "21,000")
    tab.click("Save")
    expect incomes_of(wiri, 2)[..2] == [(2028, 21_000), (2027, 20_000)]
  })
}

test "a first year can't be after the last, however it's sent" {
  play(() => {
    (_, wiri) = new_band_office()
    tab = wiri.open_tab("/examples/1/edit")
    tab.type(first_year, "2027")
    tab.type(last_year, "2026")
    tab.click("Save")
    expect tab.has_text(css("form"), "The first year can't be after the last.")
    expect wiri.send(Server.examples.one(1)).details.span == Span {}

    body = `{"details":{"wording":{"title":"Hemi","purpose":{},"story":"","lesson":""},"income":5,"span":{"first":2027,"last":2027}}}`
    expect wiri.post("/_calls/examples/add", body.replace("2027}", "2026}")).status() == 400
    expect wiri.post("/_calls/examples/add", body).status() == 200
  })
}

test "outside its years, an example isn't listed or counted as a miss anywhere" {
  play(() => {
    (tama, wiri) = new_band_office()
    tab = wiri.open_tab("/examples/1/edit")
    expect tab.is_visible("It misses its point in 2027–28.")
    tab.type(last_year, "2027")
    expect tab.is_visible("It makes its point in every year.")
    tab.click("Save")
    expect tab.has_text(css(".alert"), "2027–28 is outside this example's first and last years")

    tab.visit("/review")
    expect tab.is_visible("There are no examples to check in 2027–28")
    tab.visit("/review?year=2027")
    expect tab.count(css(".other-years")) == 0
    tab.visit("/examples")
    expect tab.texts(css("tbody .badge")) == ["Published"]
    tab.visit("/?year=2028")
    expect not tab.screen().contains("Left out")

    rates = tama.open_tab("/years/2028")
    expect rates.is_visible("No example misses its point with these bands.")
    rates.click("Publish 2027–28")
    expect not rates.has_text(css("dialog"), "left out")
  })
}

test "nothing new is fixed outside its years, and what it had there is kept for its return" {
  play(() => {
    (tama, wiri) = new_band_office()
    draft_year(tama, 2029, new_scale())
    set_income(wiri, 1, 2028, 40_000)
    set_span(wiri, 1, Span { last: 2026 })
    expect totals_in(2027).is_empty()
    for year in [2028, 2029] { publish_draft(tama, year) }
    set_usual_income(wiri, 1, 60_000)

    set_span(wiri, 1, Span {})
    set_usual_income(wiri, 1, 70_000)
    expect [2027, 2028, 2029].map(year => totals_in(year)[0]) == ["$55,000", "$40,000", "$60,000"]
  })
}

test "an income that's chosen before an example's first year is corrected in when that moves" {
  play(() => {
    tab = four_year_office().1.open_tab("/examples/2?year=2025")
    expect tab.value("Income for example 2") == "48000"
    tab.type("Income for example 2", "20,000")
    tab.click("Use in 2024–25 for example 2")
    expect tab.count(css("dialog")) == 0 and totals(tab) == ["$20,000", "$2,445.12"]
    expect open_tab("/?year=2025").texts(css("article h2")) == ["Priya"]

    tab.click("Edit")
    tab.type(first_year, "2025")
    tab.click("Save")
    expect tab.texts(css("dialog p"))
      == ["Visitors will see it straight away, with an income of $20,000 in 2024–25."]
    give_reason(tab, "It applied then too")
    visitor = open_tab("/?year=2025")
    expect totals(visitor)[2..] == ["$20,000", "$2,445.12"]
      and visitor.count(css(".comparison")) == 0
    expect corrections_in(2025)[1..] == ["Example 2, “Aroha”, was added.", "It applied then too"]
  })
}
