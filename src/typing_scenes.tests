// What becomes of work that hasn't been saved yet.
import test_tabs
import server/scenarios { wait }
import ./incomes { open_office }
import ./main { play }

with scenarios, test_tabs

test "a half-written example is still there after a reload" {
  play(() => {
    tab = open_office().1.open_tab(each("/examples/new", "/examples/1/edit"))
    tab.type("Band", "the fourth band")
    tab.type("The situation", "Tāne shears sheep.")
    wait(5s)
    tab.reload()
    expect tab.value("The situation") == "Tāne shears sheep." and tab.value("Band") == "fourth"
  })
}

test "looking at an example that the bands break doesn't throw the bands away" {
  play(() => {
    tab = open_office().0.open_tab("/years/2028")
    tab.click("Remove band 4")
    tab.click("Aroha's pay rise")
    expect tab.browser_messages() == ["Leave without saving?"] and tab.address() == "/years/2028"
  })
}
