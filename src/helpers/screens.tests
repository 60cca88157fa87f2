// Reading the page and answering its questions.
import test_tabs { BrowserTab, css, open_tab }
import server/scenarios { TestClient, anonymous }
import ../../share/tax_year
import ../guide

pub const first_year = "First year, ending 31 March"
pub const last_year = "Last year, ending 31 March"

// ## What is shown

// The income and the tax of each working on the screen.
pub fn totals(tab: BrowserTab) -> List<Text> { tab.texts(css("tfoot td")) }

// Those that a visitor reads in a year's guide.
pub fn totals_in(year: Int) -> List<Text> { totals(open_tab("/?year={year}")) }

// A tab that shows a screen as it's printed.
pub fn printed(person: TestClient, address: Str) -> BrowserTab {
  tab = person.open_tab(address)
  tab.set_printing(true)
  tab
}

// Each line of the corrections that a visitor reads.
pub fn corrections_in(year: Int) -> List<Text> {
  open_tab("/?year={year}").texts(css(".corrections p"))
}

// Everything that a visitor can ask for.
pub fn sent_to_visitors() -> List<Text> {
  years: List<Int?> = [none, 2026, 2027, 2028, 2029]
  years.map(year => anonymous().post_call(Server.guide.for_year(year)).body)
    + [anonymous().post_call(Server.guide.years()).body]
}

// ## Questions

// All that the open question says.
pub fn question(tab: BrowserTab) -> Text { tab.texts(css("dialog")).join(" ") }

pub fn give_reason(tab: BrowserTab, reason: Str) {
  tab.type("Reason", reason)
  tab.click("Save correction")
}

pub fn asked_to_publish(technical: TestClient, year: Int) -> BrowserTab {
  tab = technical.open_tab("/years/{year}")
  tab.click("Publish {tax_year.label(year)}")
  tab
}

pub fn asked_to_delete(technical: TestClient, year: Int) -> BrowserTab {
  tab = technical.open_tab("/years/{year}")
  tab.click("Delete draft")
  tab
}
