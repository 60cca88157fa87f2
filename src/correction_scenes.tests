// Correcting a published year in the open. A scene starts on 1 March 2027, in New Zealand too.
import test_tabs { css, open_tab }
import server/scenarios { TestClient, wait }
import ../share/bands { new_scale }
import ../share/correction { Effect, Notice }
import ../share/tax_year { TaxYear }
import ./examples { delete_example, seen_example }
import ./main { play }
import ./span_scenes { new_band_office, totals_in }
import ./wording_scenes { sent_to_visitors, set_title }
import ./years { publish_year, seen_year }

with scenarios, test_tabs

// Each line of the corrections that a visitor reads.
pub fn corrections_in(year: Int) -> List<Text> {
  open_tab("/?year={year}").texts(css(".corrections p"))
}

fn withdraw(technical: TestClient, year: TaxYear) {
  technical.send(Server.years.withdraw(seen_year(technical, year)))
}

test "a year that's published again says so, even if it was deleted and started afresh" {
  play(() => {
    (tama, wiri) = new_band_office()
    expect not open_tab("/").is_visible("Corrections")
    withdraw(tama, 2027)
    tab = wiri.open_tab("/examples/1?year=2027")
    tab.type("Income for example 1", "60,000")
    tab.click("Use in 2026–27 for example 1")
    tama.send(Server.years.publish(seen_year(tama, 2027)))
    expect totals_in(2027) == ["$60,000", "$10,220.50"]
    expect corrections_in(2027) == ["1 March 2027", "Withdrawn and reissued"]
    expect corrections_in(2026).is_empty()

    withdraw(tama, 2027)
    expect not sent_to_visitors().any(reply => reply.contains("reissued"))
    tama.send(Server.years.delete(seen_year(tama, 2027)))
    tab.visit("/years/2027/history")
    expect tab.texts(css(".corrections .maker")) == ["Made by tama"]

    wait(2h)  // It's now after midnight in New Zealand, and still 1 March in UTC.
    publish_year(tama, 2027, new_scale())
    expect corrections_in(2027)
      == ["2 March 2027", "Withdrawn and reissued", "1 March 2027", "Withdrawn and reissued"]
  })
}

test "a draft that was deleted unpublished has no correction when it's first published" {
  play(() => {
    (tama, _) = new_band_office()
    tama.send(Server.years.delete(seen_year(tama, 2028)))
    publish_year(tama, 2028, new_scale())
    expect corrections_in(2028).is_empty()
  })
}

// ## Publishing, unpublishing and deleting

test "unpublishing, publishing and deleting each ask why, and correct each published year" {
  play(() => {
    tab = new_band_office().1.open_tab("/examples/1")
    tab.click("Unpublish")
    expect tab.is_visible("It will be removed from 2026–27, 2025–26 straight away.")
    tab.type("Reason", "Under review")
    tab.click("Unpublish example")

    tab.click("Publish")
    expect tab.value("Reason") == ""
    tab.type("Reason", "Reviewed")
    tab.click("Publish example")

    tab.click("Delete")
    tab.type("Reason", "No longer needed")
    tab.click("Delete example")
    for year in [2026, 2027] {
      expect corrections_in(year).chunks(3).map(lines => lines.join(" ")) == [
        "1 March 2027 Example 1, “Aroha”, was removed. No longer needed",
        "1 March 2027 Example 1, “Aroha”, was added. Reviewed",
        "1 March 2027 Example 1, “Aroha”, was removed. Under review",
      ]
    }

    tab.visit("/years/2028")
    expect not tab.is_visible("Corrections")
  })
}

test "a removal has the title that visitors read, and not a newer usual one" {
  play(() => {
    (_, wiri) = new_band_office()
    set_title(wiri, 1, "Aroha's tax cut")
    delete_example(wiri, 1)
    expect corrections_in(2027)[1] == "Example 1, “Aroha”, was removed."
    expect not sent_to_visitors().any(reply => reply.contains("tax cut"))
  })
}

test "nothing changes if the question is cancelled, or the server is sent no reason or a wrong list" {
  play(() => {
    (_, wiri) = new_band_office()
    before = sent_to_visitors()
    tab = wiri.open_tab("/examples/1")
    tab.click(each("Unpublish", "Delete"))
    tab.type("Reason", "Not sure")
    if each(true, false) { tab.click("Cancel") } else { tab.press("escape") }
    expect tab.count(css("dialog")) == 0

    seen = seen_example(wiri, 1)
    expect wiri.send(Server.examples.unpublish(seen)) fails e
      and e.message.contains("in 2026–27, 2025–26, so it needs a reason")
    lists: List<List<Int>> = [[], [2027], [2026, 2027, 2028]]
    for years in lists {
      notice = Notice { told: Map.of(years, year => (year, Effect.removed)), reason: "Why not" }
      expect wiri.send(Server.examples.delete(seen, notice)) fails e
        and e.code == "correction_changed"
    }

    expect sent_to_visitors() == before and seen_example(wiri, 1).value == seen.value
  })
}

test "a correction is made once, whatever the network does" {
  play(() => {
    tab = new_band_office().1.open_tab("/examples/1")
    tab.click("Unpublish")
    tab.type("Reason", "Under review")
    tab.set_network(each(:lost_request(1), :lost_reply(1)))
    tab.click("Unpublish example")
    wait(45s)
    expect tab.is_visible("Unpublished") and corrections_in(2027).size == 3
  })
}
