// A screen stays with its tax year, whatever colleagues do to the list of years meanwhile.
import test_tabs { css }
import server/scenarios { wait }
import ../share/bands { new_scale }
import ./incomes { open_office }
import ./main { play }
import ./years { draft_year, seen_year }

with scenarios, test_tabs

test "of two people who start the same year, the second is told, and keeps what they typed" {
  play(() => {
    (tama, _) = open_office()
    tab = tama.open_tab("/years/new")
    tab.type("Limit of band 1", "16000")
    draft_year(tama, 2029, new_scale())
    wait(15s)
    tab.click("Save as a draft")
    expect tama.send(Server.years.list()).map(it => it.year) == [2029, 2028, 2027]
    expect tab.is_visible("2028–29 has already been started.")
    expect tab.value("Limit of band 1") == "16000"
  })
}

test "a writer goes on mending their year when a later one is started" {
  play(() => {
    (tama, wiri) = open_office()
    tab = wiri.open_tab(each("/review", "/examples/1"))
    tab.type("Income for example 1", "61234")
    draft_year(tama, 2029, new_scale())
    wait(15s)
    expect tab.texts(css("form button")) == ["Use in 2027–28"]
    expect tab.value("Income for example 1") == "61234"
  })
}

test "a deleted draft's form isn't replaced by a published year's" {
  play(() => {
    (tama, wiri) = open_office()
    tab = wiri.open_tab("/examples/1?year=2028")
    tama.send(Server.years.delete(seen_year(tama, 2028)))
    wait(15s)
    expect tab.count(css("form")) == 0 and tab.is_visible("That tax year isn't in the guide.")
  })
}
