// Once a year and an example are both published, the example's income in that year is fixed. The
// taxes here were worked out by hand.
import calls { Edit }
import test_tabs { BrowserTab, css, open_tab }
import server/scenarios { TestClient }
import ../share/bands { Scale, new_scale, scale_of }
import ../share/figures { Income }
import ./examples { Details, details_of, publish_example, seen_example }
import ./main { play }
import ./people { invited }
import ./years { draft_year, publish_year, seen_year }

with scenarios, test_tabs

pub fn budget_scale() -> Scale {
  scale_of([(17_000, 10.5), (58_000, 17.5), (85_000, 30), (190_000, 33)], 39)
}

// Aroha's $55,000 reaches the third band in 2026–27, which is published, but not in the draft for
// 2027–28. Returns one of the technical staff and a writer.
pub fn budget_office() -> (TestClient, TestClient) {
  ((tama, _), (wiri, _)) = (invited("tama", :technical), invited("wiri", :writer))
  publish_year(tama, 2027, new_scale())
  draft_year(tama, 2028, budget_scale())
  _ = publish_example(wiri, details_of("Aroha", :reaches, :third, 55_000))
  (tama, wiri)
}

pub fn set_usual(writer: TestClient, number: Int, income: Income) {
  was = writer.send(Server.examples.one(number)).details
  _ = writer.send(Server.examples.save(number, Edit.of(was, Details { ..was, income })))
}

// The income and the tax of each example in the guide.
fn totals(tab: BrowserTab) -> List<Text> { tab.texts(css("tfoot td")) }

test "mending the usual income for a draft doesn't change what visitors read" {
  play(() => {
    (tama, wiri) = budget_office()
    set_usual(wiri, 1, 58_001)
    expect totals(open_tab("/?year=2027")) == ["$55,000", "$8,720.50"]
    expect totals(wiri.open_tab("/?year=2028")) == ["$58,001", "$8,960.30"]

    tama.send(Server.years.withdraw(seen_year(tama, 2027)))
    tama.send(Server.years.publish(seen_year(tama, 2027)))
    wiri.send(Server.examples.set_published(seen_example(wiri, 1), false))
    wiri.send(Server.examples.set_published(seen_example(wiri, 1), true))
    expect totals(open_tab("/?year=2027")) == ["$55,000", "$8,720.50"]
  })
}
