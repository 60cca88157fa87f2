// Writers at work, through the page.
import test_tabs { css, open_tab }
import server/scenarios { wait }
import ./examples
import ./main { play }
import ./helpers/accounts { invited }
import ./helpers/example_calls { details_of, set_income }
import ./helpers/offices { four_year_office, open_office }
import ./helpers/screens { corrections_in, give_reason, question }

with scenarios, test_tabs

test "the list says where each example misses its point, and can be searched" {
  play(() => {
    (_, wiri) = open_office()
    _ = wiri.send(Server.examples.add(details_of("Hemi", :fills, :sixth, 70_500)))
    tab = wiri.open_tab("/examples")
    expect tab.texts(css("tbody .badge"))
      == ["Published", "Misses its point in 2027–28", "Unpublished", "Misses its point in 2 years"]
    tab.type(css("input[type=search]"), "sixth")
    expect tab.texts(css(".row-link")) == ["Hemi"] and tab.is_visible("$70,500")
  })
}

test "a writer changes one year's income, and then goes back to the usual one" {
  play(() => {
    tab = open_office().1.open_tab("/examples/1")
    expect tab.texts(css(".years .status")) == ["Misses", "Makes its point"]
    expect tab.texts(css("tfoot .tax")) == ["$7,658.00"] and tab.count(css(".alert")) == 1
    tab.click(css(".years a:last-child"))
    expect tab.texts(css("tfoot .tax")) == ["$8,020.00"] and tab.count(css(".alert")) == 0

    tab.type("Income for example 1", "70000")
    tab.click("Use in 2026–27 for example 1")
    give_reason(tab, "A rounder figure")
    expect tab.texts(css(".years .income")) == ["$50,000", "$70,000"]
    expect tab.texts(css("tfoot .tax")) == ["$14,020.00"]
    tab.click("Use the usual $50,000")
    give_reason(tab, "It was better before")
    expect tab.texts(css(".years .income")) == ["$50,000", "$50,000"]
  })
}

test "a writer unpublishes an example, and then deletes it" {
  play(() => {
    tab = open_office().1.open_tab("/")
    tab.click("Manage")
    tab.click("Unpublish")
    tab.type("Reason", "Out of date")
    tab.double_click("Unpublish example")
    expect open_tab("/").is_visible("There are no examples for this year yet.")
    tab.click("Delete")
    tab.click("Delete example")
    expect tab.is_visible("No example has been written yet.")
  })
}

test "deleting an example that was never published asks first, but needs no reason" {
  play(() => {
    (_, wiri) = four_year_office()
    hemi = details_of("Hemi", :reaches, :third, 60_000)
    tab = wiri.open_tab("/examples/{wiri.send(Server.examples.add(hemi))}")
    tab.click("Delete")
    expect question(tab)
      == "Delete “Hemi”? It will be gone from every year of the guide. Cancel Delete example"
    expect tab.count(css("dialog :is(input, textarea)")) == 0
    tab.click("Delete example")
    expect tab.texts(css(".row-link")) == ["Priya", "Aroha"]
    for year in 2025..=2027 { expect corrections_in(year).is_empty() }
    expect wiri.send(Server.examples.add(hemi)) == 4
  })
}

test "technical staff can open an example, but aren't offered any change" {
  play(() => {
    tab = open_office().0.open_tab("/examples/1")
    expect tab.is_visible("Aroha's pay rise") and tab.count(css("main :is(button, .button)")) == 0
  })
}

test "a colleague's new income stops an example from being deleted, until they try again" {
  play(() => {
    ((_, wiri), (sina, _)) = (open_office(), invited("sina", :writer))
    tab = wiri.open_tab("/examples/1")
    tab.click("Delete")
    tab.type("Reason", "Out of date")
    set_income(sina, 1, 2028, 60_000)
    wait(15s)
    tab.click("Delete example")
    expect wiri.send(Server.examples.list()).size == 1
    expect tab.has_text(css("body"), "has changed since")

    tab.click("Delete")
    tab.click("Delete example")
    expect tab.is_visible("No example has been written yet.")
  })
}

test "a writer's own new income doesn't stop their next decision" {
  play(() => {
    tab = open_office().1.open_tab("/examples/1")
    tab.click("Use in 2027–28 for example 1")
    tab.click("Unpublish")
    tab.type("Reason", "Out of date")
    tab.click("Unpublish example")
    expect tab.is_visible("Unpublished")
  })
}
