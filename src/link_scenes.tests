// Getting from one screen to another.
import test_tabs { css, open_tab }
import server/scenarios { anonymous }
import ./main { play }
import ./roles { Role }
import ./helpers/accounts { invited }
import ./helpers/offices { open_office }

with scenarios, test_tabs

test "a visitor goes from the calculator back to the guide" {
  play(() => {
    _ = open_office()
    tab = open_tab("/calculator")
    tab.click("Guide")
    expect tab.address() == "/" and tab.is_visible("How income tax adds up in 2026–27")
  })
}

test "every link that anyone is offered leads to a screen that they can open" {
  set_time_limit(5m)
  play(() => {
    _ = open_office()
    role: Role? = each(none, :reader, :writer, :technical, :admin)
    person = if role is some(given) { invited("ann", given).0 } else { anonymous() }
    tab = person.open_tab("/")
    var found = Set<Text>(), waiting: List<Text> = ["/"]
    while waiting.pop() is some(address) {
      tab.visit(address)
      links = if address == "/" { "a" } else { "main a" }  // Every screen has the same top bar.
      for label in tab.texts(css(links)) {
        tab.visit(address)
        tab.click(css(links, text: label))
        expect not tab.is_visible("Back to the guide")  // Only the error page says that.
        if not found.has(tab.address()) { waiting.push(tab.address()) }
        found.add(tab.address())
      }
    }

    expect found.has("/") and found.has("/calculator")
  })
}
