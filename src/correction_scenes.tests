// Correcting a published year in the open. A scene starts on 1 March 2027, in New Zealand too.
import test_tabs { css, open_tab }
import server/scenarios { TestClient, wait }
import ../share/bands { new_scale }
import ../share/tax_year { TaxYear }
import ./main { play }
import ./span_scenes { new_band_office, totals_in }
import ./wording_scenes { sent_to_visitors }
import ./years { publish_year, seen_year }

with scenarios, test_tabs

// Each line of the corrections that a visitor reads.
pub fn corrections_in(year: Int) -> List<Text> {
  open_tab("/?year={year}").texts(css(".corrections p"))
}

fn withdraw(technical: TestClient, year: TaxYear) {
  technical.send(Server.years.withdraw(seen_year(technical, year)))
}

test "a year that's published again says so, even if it was deleted and started afresh" {
  play(() => {
    (tama, wiri) = new_band_office()
    expect not open_tab("/").is_visible("Corrections")
    withdraw(tama, 2027)
    tab = wiri.open_tab("/examples/1?year=2027")
    tab.type("Income for example 1", "60,000")
    tab.click("Use in 2026–27 for example 1")
    tama.send(Server.years.publish(seen_year(tama, 2027)))
    expect totals_in(2027) == ["$60,000", "$10,220.50"]
    expect corrections_in(2027) == ["1 March 2027", "Withdrawn and reissued"]
    expect corrections_in(2026).is_empty()

    withdraw(tama, 2027)
    expect not sent_to_visitors().any(reply => reply.contains("reissued"))
    tama.send(Server.years.delete(seen_year(tama, 2027)))
    tab.visit("/years/2027/history")
    expect tab.texts(css(".corrections .maker")) == ["Made by tama"]

    wait(2h)  // It's now after midnight in New Zealand, and still 1 March in UTC.
    publish_year(tama, 2027, new_scale())
    expect corrections_in(2027)
      == ["2 March 2027", "Withdrawn and reissued", "1 March 2027", "Withdrawn and reissued"]
  })
}

test "a draft that was deleted unpublished has no correction when it's first published" {
  play(() => {
    (tama, _) = new_band_office()
    tama.send(Server.years.delete(seen_year(tama, 2028)))
    publish_year(tama, 2028, new_scale())
    expect corrections_in(2028).is_empty()
  })
}
