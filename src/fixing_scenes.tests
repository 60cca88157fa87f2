// Once a year and an example are both published, the example's income in that year is fixed. The
// taxes here were worked out by hand.
import calls { Edit }
import tasks
import test_tabs { BrowserTab, css, open_tab }
import server/scenarios { TestClient, wait }
import ../share/bands { budget_scale, new_scale, scale_of }
import ./examples { Details }
import ./main { play }
import ./years
import ./helpers/accounts { invited }
import ./helpers/example_calls {
  details_of, incomes_of, seen_example, set_income, set_published, set_usual_income, told_of,
}
import ./helpers/offices { budget_office }
import ./helpers/screens { totals, totals_in }
import ./helpers/year_calls { draft_year, publish_draft, publish_year, seen_year, withdraw_year }

with scenarios, test_tabs

test "mending the usual income for a draft doesn't change what visitors read" {
  play(() => {
    (tama, wiri) = budget_office()
    set_usual_income(wiri, 1, 58_001)
    expect totals_in(2027) == ["$55,000", "$8,720.50"]
    expect totals(wiri.open_tab("/?year=2028")) == ["$58,001", "$8,960.30"]

    withdraw_year(tama, 2027)
    publish_draft(tama, 2027)
    set_published(wiri, 1, false)
    set_published(wiri, 1, true)
    expect totals_in(2027) == ["$55,000", "$8,720.50"]
  })
}

test "a withdrawn year stays fixed, and a draft is fixed when it's published" {
  play(() => {
    (tama, wiri) = budget_office()
    withdraw_year(tama, 2027)
    set_usual_income(wiri, 1, 58_001)
    publish_draft(tama, 2027)
    expect incomes_of(wiri, 1) == [(2028, 58_001), (2027, 55_000)]
    publish_draft(tama, 2028)
    set_usual_income(wiri, 1, 62_000)
    expect incomes_of(wiri, 1) == [(2028, 58_001), (2027, 55_000)]
  })
}

test "an income is fixed even where it misses its point" {
  play(() => {
    (tama, wiri) = budget_office()
    publish_draft(tama, 2028)
    set_usual_income(wiri, 1, 62_000)
    expect incomes_of(wiri, 1) == [(2028, 55_000), (2027, 55_000)] and totals_in(2028).is_empty()
  })
}

test "choosing the usual income for a fixed year fixes it, and a new year doesn't take it over" {
  play(() => {
    (tama, wiri) = budget_office()
    set_usual_income(wiri, 1, 60_000)
    set_income(wiri, 1, 2027, 60_000)
    expect totals_in(2027) == ["$60,000", "$10,220.50"]
    set_usual_income(wiri, 1, 62_000)
    draft_year(tama, 2029, budget_scale())
    expect incomes_of(wiri, 1) == [(2029, 62_000), (2028, 62_000), (2027, 60_000)]
  })
}

test "a new year takes over an income that was chosen for a fixed year" {
  play(() => {
    (tama, wiri) = budget_office()
    set_income(wiri, 1, 2027, 56_000)
    expect totals_in(2027) == ["$56,000", "$9,020.50"]
    set_usual_income(wiri, 1, 62_000)
    draft_year(tama, 2029, budget_scale())
    expect incomes_of(wiri, 1) == [(2029, 56_000), (2028, 62_000), (2027, 56_000)]
  })
}

test "a colleague's choice of the usual income for a fixed year counts as a change to the example" {
  play(() => {
    (_, wiri) = budget_office()
    set_usual_income(wiri, 1, 60_000)
    seen = seen_example(wiri, 1)
    set_income(invited("sina", :writer).0, 1, 2027, 60_000)
    expect wiri.send(Server.examples.delete(seen)) fails e and e.code == "changed_elsewhere"
  })
}

test "the editor judges each year by the income that it will really have" {
  play(() => {
    tab = budget_office().1.open_tab("/examples/1/edit")
    expect tab.is_visible("It misses its point in 2027–28.")
    tab.type("Usual income, in dollars", "80,000")  // This is past 2026–27's third band.
    expect tab.is_visible("It makes its point in every year.")
    tab.type("Tax year", "2026–27")
    expect totals(tab) == ["$55,000", "$8,720.50"]
    tab.type("Tax year", "2027–28 (draft)")
    expect totals(tab) == ["$80,000", "$15,560.00"]
  })
}

test "the editor says which years a usual income reaches" {
  play(() => {
    (_, wiri) = budget_office()
    tab = wiri.open_tab("/examples/new")
    expect tab.texts(css(".reach")) == ["It's used in 2027–28, 2026–27."]
    tab.visit("/examples/1/edit")
    expect tab.texts(css(".reach"))
      == ["It's used only in 2027–28. Every other year's income is fixed or chosen."]
    set_income(wiri, 1, 2028, 60_000)
    tab.reload()
    expect tab.has_text(css(".reach"), "only a year that's started later can use it.")
  })
}

// Returns a writer's tab at an unpublished example, whose usual income has become $60,000.
fn open_hemi(writer: TestClient) -> BrowserTab {
  set_usual_income(
    writer,
    writer.send(Server.examples.add(details_of("Hemi", :reaches, :third, 50_000))),
    60_000,
  )
  writer.open_tab("/examples/2")
}

test "publishing an example asks first, and says what visitors will read" {
  play(() => {
    tab = open_hemi(budget_office().1)
    tab.click("Publish")
    expect tab.is_visible(
      "Visitors will see it straight away, with an income of $60,000 in 2026–27."
    )
    tab.click("Cancel")
    expect tab.is_visible("Unpublished") and totals(open_tab("/")) == ["$55,000", "$8,720.50"]

    tab.click("Publish")
    tab.type("Reason", "A new example")
    tab.click("Publish example")
    expect totals(open_tab("/")) == ["$55,000", "$8,720.50", "$60,000", "$10,220.50"]
  })
}

test "the question names each year that will show the example, and isn't asked if none will" {
  play(() => {
    (tama, wiri) = budget_office()
    publish_year(tama, 2026, scale_of([], 20))
    publish_year(tama, 2025, new_scale())
    tab = open_hemi(wiri)
    set_income(wiri, 2, 2025, 54_000)
    tab.reload()
    tab.click("Publish")
    expect tab.has_text(css("dialog"), "an income of $60,000 in 2026–27, $54,000 in 2024–25.")
    tab.click("Cancel")

    _ = wiri.send(Server.examples.add(details_of("Sione", :reaches, :third, 80_000)))
    tab.visit("/examples/3")
    tab.click("Publish")
    expect tab.is_visible("Published") and tab.count(css("dialog")) == 0
  })
}

test "an example isn't published into a year that the question didn't name" {
  play(() => {
    (tama, wiri) = budget_office()
    tab = open_hemi(wiri)
    tab.click("Publish")
    tab.type("Reason", "A new example")
    publish_draft(tama, 2028)
    wait(15s)
    tab.click("Publish example")
    expect tab.has_text(css("body"), "has changed since") and tab.is_visible("Unpublished")

    tab.click("Publish")
    expect tab.has_text(css("dialog"), "$60,000 in 2027–28, $60,000 in 2026–27.")
    tab.click("Publish example")
    expect tab.is_visible("Published")
  })
}

test "if a year and an example are published while its income is saved, what goes out is fixed" {
  play(() => {
    ((tama, wiri), (sina, _)) = (budget_office(), invited("sina", :writer))
    hemi = details_of("Hemi", :reaches, :third, 60_000)
    _ = wiri.send(Server.examples.add(hemi))
    (year, example, told) = (seen_year(tama, 2028), seen_example(wiri, 2), told_of(wiri, 2))
    simulate(only: [], () => {
      replies = tasks.map_index(3, at => match at {
        0 => tama.post_call(Server.years.publish(year))
        1 => wiri.post_call(Server.examples.publish(example, told))
        else =>
          sina.post_call(Server.examples.save(2, Edit.of(hemi, Details { ..hemi, income: 61_000 })))
      })

      // Neither of a writer's changes stops the year, and the example only goes out if it came
      // first.
      expect replies[0].status() == 200 and replies[2].status() == 200
      before = incomes_of(wiri, 2)
      set_usual_income(wiri, 2, 62_000)
      after = incomes_of(wiri, 2)
      if replies[1].status() == 200 {
        expect after == before and after[1] == (2027, 60_000)
      } else {
        expect after == [(2028, 62_000), (2027, 62_000)]
      }
    })
  })
}
