// The example in README.md, step by step. The taxes here were worked out by hand.
import test_tabs { BrowserTab, css, open_tab }
import server/scenarios { checkpoint }
import ./main { play }
import ./helpers/accounts { mailed_code, sign_in_by_form }
import ./helpers/screens { totals, totals_in }

with scenarios, test_tabs

// Returns the link that they're sent.
fn invite(tab: BrowserTab, name: Str, role: Str) -> Text {
  since = checkpoint()
  tab.type("Their name", name)
  tab.type("Their email", "{name}@example.com")
  tab.type("Their role", role)
  tab.click("Invite")
  "/reset#{mailed_code(name, since)}"
}

fn accept(tab: BrowserTab, name: Str, link: Str) {
  tab.visit(link)
  tab.type("Password", "a-password")
  tab.click("Set password")
  tab.click("Sign in with it")
  sign_in_by_form(tab, name, "a-password")
}

fn sign_out(tab: BrowserTab) {
  tab.click("Your account")
  tab.click("Sign out")
}

fn sign_in(tab: BrowserTab, name: Str) {
  tab.click("Staff sign-in")
  sign_in_by_form(tab, name, "a-password")
}

fn write_aroha(tab: BrowserTab) {
  tab.click("Examples")
  tab.click("Write an example")
  tab.type("Title", "Aroha")
  tab.type("It shows an income that", "reaches")
  tab.type("Band", "the third band")
  tab.type("Usual income, in dollars", "55,000")
  tab.type("The situation", "Aroha earns [income] and pays [tax].")
  tab.click("Save")
  tab.click("Publish")
}

fn start_a_year(tab: BrowserTab) {
  tab.click("Rates")
  tab.click("Start a year")
}

fn publish_first_year(tab: BrowserTab) {
  start_a_year(tab)
  tab.type("Year ending 31 March", "2027")
  for _ in 0..4 { tab.click("Add a band") }
  for at, limit in ["15,600", "53,500", "78,100", "180,000"] {
    tab.type("Limit of band {at + 1}", limit)
  }

  for at, rate in ["10.5", "17.5", "30", "33", "39"] { tab.type("Rate of band {at + 1}", rate) }
  tab.click("Save as a draft")
  tab.click("Publish 2026–27")
  tab.click("Publish")
}

test "from an empty server, staff are invited, and mend an example that new rates break" {
  set_time_limit(2m)
  play(() => {
    tab = open_tab("/")
    sign_in(tab, "admin")
    tab.click("People")
    (wiris_link, tamas_link) =
      (invite(tab, "wiri", "Writer"), invite(tab, "tama", "Technical staff"))
    accept(tab, "wiri", wiris_link)
    write_aroha(tab)
    accept(tab, "tama", tamas_link)
    publish_first_year(tab)
    tab.click("Guide")
    expect tab.is_visible("Aroha earns $55,000 and pays $8,720.50.")

    start_a_year(tab)
    tab.type("Limit of band 2", "58,000")
    tab.click("Save as a draft")
    expect tab.is_visible("With these bands, 1 example needs mending")

    sign_out(tab)
    sign_in(tab, "wiri")
    tab.click("Review")
    expect tab.texts(css(".reason, .incomes"))
      == ["$55,000 lands in the second band.", "$58,001 to $78,100"]
    expect tab.value("Income for example 1") == "59000"
    tab.click("Use in 2027–28 for example 1")
    expect tab.is_visible("Every example makes its point in 2027–28")

    sign_out(tab)
    sign_in(tab, "tama")
    for target in ["Rates", "2027–28", "Publish 2027–28", "Publish"] { tab.click(target) }
    sign_out(tab)
    tab.type("Tax year", "2027–28")
    expect tab.texts(css("tbody .tax")) == ["$1,638.00", "$7,420.00", "$300.00"]
    expect totals(tab) == ["$59,000", "$9,358.00"]
    expect tab.is_visible(
      "At 2026–27 rates, the tax on this income would be $9,920.50. In 2027–28 it's $562.50 less."
    )
    expect totals_in(2027) == ["$55,000", "$8,720.50"]
  })
}
