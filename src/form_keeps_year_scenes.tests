// A screen stays with its tax year, whatever colleagues do to the list of years meanwhile.
import test_tabs { css }
import server/scenarios { TestClient, wait }
import ../share/bands { new_scale }
import ./incomes
import ./main { play }
import ./years
import ./helpers/offices { open_office }
import ./helpers/year_calls { draft_year, publish_draft, seen_year, withdraw_year }

with scenarios, test_tabs

test "of two people who start the same year, the second is told, and keeps what they typed" {
  play(() => {
    (tama, _) = open_office()
    tab = tama.open_tab("/years/new")
    tab.type("Limit of band 1", "16000")
    draft_year(tama, 2029, new_scale())
    wait(15s)
    tab.click("Save as a draft")
    expect tama.send(Server.years.list()).map(it => it.year) == [2029, 2028, 2027]
    expect tab.is_visible("2028–29 has already been started.")
    expect tab.value("Limit of band 1") == "16000"
  })
}

test "a writer goes on mending their year when a later one is started" {
  play(() => {
    (tama, wiri) = open_office()
    tab = wiri.open_tab(each("/review", "/examples/1"))
    tab.type("Income for example 1", "61234")
    draft_year(tama, 2029, new_scale())
    wait(15s)
    expect tab.texts(css("form button")) == ["Use in 2027–28"]
    expect tab.value("Income for example 1") == "61234"
  })
}

test "a deleted draft's form isn't replaced by a published year's" {
  play(() => {
    (tama, wiri) = open_office()
    tab = wiri.open_tab("/examples/1?year=2028")
    tama.send(Server.years.delete(seen_year(tama, 2028)))
    wait(15s)
    expect tab.count(css("form")) == 0 and tab.is_visible("That tax year isn't in the guide.")
  })
}

table Meanwhile | year: Int {
  start_later   | 2029
  start_earlier | 2026
  publish       | 2028
  delete        | 2028
  withdraw      | 2027
}

fn carry_out(technical: TestClient, meanwhile: Meanwhile) {
  year = meanwhile.year
  match meanwhile {
    :start_later | :start_earlier => draft_year(technical, year, new_scale())
    :publish => publish_draft(technical, year)
    :delete => technical.send(Server.years.delete(seen_year(technical, year)))
    :withdraw => withdraw_year(technical, year)
  }
}

// Each screen that saves something for one year, and the year that it opens at.
table YearForm   | address: Str             | year: Int | is_for_rates: Bool {
  new_year       | "/years/new"             | 2029      | true
  draft          | "/years/2028"            | 2028      | true
  review         | "/review"                | 2028      | false
  chosen_review  | "/review?year=2028"      | 2028      | false
  example        | "/examples/1"            | 2028      | false
  chosen_example | "/examples/1?year=2028"  | 2028      | false
  wording        | "/examples/1/years/2028" | 2028      | false
}

test "someone who doesn't notice a colleague's change never saves to another year" {
  set_time_limit(2m)
  play(() => {
    (tama, wiri) = open_office()
    form = YearForm.all[each(0..YearForm.all.size)]
    tab = (if form.is_for_rates { tama } else { wiri }).open_tab(form.address)
    meanwhile = Meanwhile.all[each(0..Meanwhile.all.size)]
    carry_out(tama, meanwhile)
    wait(15s)

    // Only a change to their own year may take their form away, or have it refused.
    is_same_year = meanwhile.year == form.year
    if is_same_year and tab.count(css("form")) == 0 { return }

    before = wiri.send(Server.incomes.settings(1))
    field = if form.is_for_rates {
      "Limit of band 2"
    } else if form is :wording {
      "Income, in dollars"
    } else {
      "Income for example 1"
    }

    tab.type(field, "61234")
    tab.press_in(field, "enter")
    changed = wiri.send(Server.incomes.settings(1)).filter(it => not before.has(it))
    expect changed.map(it => it.year) == [form.year] or (is_same_year and changed.is_empty())
  })
}

test "pressing Review again goes to the newest year, and Back leaves it" {
  play(() => {
    tab = open_office().1.open_tab("/review?year=2027")
    tab.click("Review")
    expect tab.address() == "/review?year=2028"
    tab.back()
    expect tab.address() == "/review?year=2027"
  })
}
