// What a visitor reads. The figures here were worked out by hand.
import test_tabs { BrowserTab, css, open_tab }
import server/scenarios
import ../share/bands { blended_scale }
import ./main { play }
import ./helpers/example_calls { set_income }
import ./helpers/offices { four_year_office, open_office }
import ./helpers/screens { totals }
import ./helpers/year_calls { publish_draft, publish_year, withdraw_year }

with scenarios, test_tabs

test "an example has its arithmetic filled in, band by band" {
  play(() => {
    _ = open_office()
    tab = open_tab("/")
    expect tab.is_visible("How income tax adds up in 2026–27")
    expect tab.is_visible("Shows an income that reaches the third band.")
    expect tab.is_visible("In the 2026–27 tax year, their taxable income is $50,000.")
    expect tab.is_visible("Only the $2,000 above $48,000 is taxed at 30%.")
    expect tab.texts(css(".part")) == ["$1 to $14,000", "$14,001 to $48,000", "$48,001 to $50,000"]
    expect tab.texts(css("tbody td")).chunks(3).map(cells => cells.join(" "))
      == ["$14,000 × 10.5% $1,470.00", "$34,000 × 17.5% $5,950.00", "$2,000 × 30% $600.00"]
    expect totals(tab) == ["$50,000", "$8,020.00"]
  })
}

test "the drawing fills each band as far as the income does" {
  play(() => {
    _ = open_office()
    tab = open_tab("/")
    for i, width in [100, 100, 9, 0, 0] {
      style = tab.attribute(css(".band:nth-child({i + 1}) .fill"), "style") else ""
      expect style.contains("width: {width}%")
    }

    expect tab.texts(css(".intended .rate")) == ["30%"]
    expect tab.texts(css(".limit")) == ["$14,000", "$48,000", "$70,000", "$180,000"]
  })
}

test "choosing another year works the example out again" {
  play(() => {
    (tama, wiri) = open_office()
    publish_year(tama, 2025, blended_scale())
    set_income(wiri, 1, 2025, 20_001)
    tab = open_tab("/")
    tab.type("Tax year", "2024–25")
    expect tab.texts(css(".tax")) == ["$1,470.00", "$205.12", "$770.18", "$2,445.30"]
    expect tab.is_visible("Only the $4,401 above $15,600 is taxed at 17.5%.")
    expect tab.count(css(".bands li")) == 8 and tab.address() == "/?year=2025"
  })
}

test "if today's year is withdrawn, the guide opens at the earlier of the two beside it" {
  play(() => {
    (tama, _) = four_year_office()
    withdraw_year(tama, 2027)
    publish_draft(tama, 2028)
    tab = open_tab("/")
    expect tab.is_visible("How income tax adds up in 2025–26")
    tab.type("Tax year", "2027–28")
    expect totals(tab) == ["$185,000", "$51,473.50", "$55,000", "$8,735.50"]
    expect tab.count(css(".comparison, .corrections")) == 0
  })
}

test "a writer can read a draft year, and a visitor can't, even with its address" {
  play(() => {
    (_, wiri) = open_office()
    address = each("/?year=2028", "/calculator?year=2028")
    expect wiri.open_tab(address)
      .is_visible("2027–28 is a draft. Only staff can see these figures.")
    tab = open_tab("/")
    expect tab.count(css("option")) == 1
    tab.visit(address)
    expect tab.is_visible("That tax year isn't in the guide.")
    expect not tab.received_text().contains("53500")
  })
}

// Reads a column as whole numbers, without using any of the code that wrote it.
fn column(tab: BrowserTab, selector: Str) -> List<Int> {
  tab.texts(css(selector)).map(text => {
    text.replace("$", "").replace(",", "").replace(".", "").to_int() else panic("not an amount")
  })
}

test "whatever income a visitor tries, the amounts on the screen add up to its totals" {
  play(() => {
    publish_year(open_office().0, 2025, blended_scale())
    tab = open_tab("/calculator?year=2025")
    for income in [1, 14_000, 14_001, 15_599, 53_501, 78_099, 180_001, 1_000_000_000] {
      tab.type("Taxable income for the year", "{income}")
      expect column(tab, "tbody .dollars").sum() == income
        and column(tab, "tfoot .dollars") == [income]
      expect column(tab, "tfoot .tax") == [column(tab, "tbody .tax").sum()]
    }

    tab.type("Taxable income for the year", "50,001")
    expect tab.texts(css("dd")) == ["$7,778.14", "$42,222.86", "15.56%"]
    for mistake in ["", "0", "500.50", "lots"] {
      tab.type("Taxable income for the year", "1")
      tab.type("Taxable income for the year", mistake)
      expect tab.count(css("table")) == 0 and tab.has_text(css("main"), "Enter whole dollars")
    }
  })
}
