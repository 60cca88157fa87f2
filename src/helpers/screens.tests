// Reading the page and answering its questions.
import test_tabs { BrowserTab, css, open_tab }
import server/scenarios { TestClient, anonymous }
import ../../share/tax_year
import ../guide

pub const first_year = "First year, ending 31 March"
pub const last_year = "Last year, ending 31 March"

// ## What is shown

// The income and the tax of each example that a visitor reads.
pub fn totals_in(year: Int) -> List<Text> { open_tab("/?year={year}").texts(css("tfoot td")) }

// Each line of the corrections that a visitor reads.
pub fn corrections_in(year: Int) -> List<Text> {
  open_tab("/?year={year}").texts(css(".corrections p"))
}

// Everything that a visitor can ask for.
pub fn sent_to_visitors() -> List<Text> {
  years: List<Int?> = [none, 2026, 2027, 2028, 2029]
  years.map(year => anonymous().post_call(Server.guide.for_year(year)).body)
    + [anonymous().post_call(Server.guide.years()).body]
}

// ## Questions

pub fn give_reason(tab: BrowserTab, reason: Str) {
  tab.type("Reason", reason)
  tab.click("Save correction")
}

pub fn asked_to_publish(technical: TestClient, year: Int) -> BrowserTab {
  tab = technical.open_tab("/years/{year}")
  tab.click("Publish {tax_year.label(year)}")
  tab
}
