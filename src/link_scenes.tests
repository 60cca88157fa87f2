// Getting from one screen to another.
import test_tabs { open_tab }
import server/scenarios
import ./incomes { open_office }
import ./main { play }

with scenarios, test_tabs

test "a visitor goes from the calculator back to the guide" {
  play(() => {
    _ = open_office()
    tab = open_tab("/calculator")
    tab.click("Guide")
    expect tab.address() == "/" and tab.is_visible("How income tax adds up in 2026–27")
  })
}
