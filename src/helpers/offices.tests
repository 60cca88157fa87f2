// The guides that scenes start from. Each returns Tama, who is one of the technical staff, and
// Wiri, who is a writer.
import server/scenarios { TestClient }
import ../../share/bands {
  blended_scale, budget_scale, dearer_scale, new_scale, old_scale, six_bands,
}
import ../../share/tax_year { Span }
import ../examples { Details }
import ./accounts { invited }
import ./example_calls { aroha, details_of, publish_example }
import ./year_calls { draft_year, publish_year }

// Publishes 2026–27 with the old scale, drafts 2027–28 with the new one, and publishes Aroha as
// example 1.
pub fn open_office() -> (TestClient, TestClient) {
  ((tama, _), (wiri, _)) = (invited("tama", :technical), invited("wiri", :writer))
  publish_year(tama, 2027, old_scale())
  draft_year(tama, 2028, new_scale())
  _ = publish_example(wiri, aroha())
  (tama, wiri)
}

// Aroha's $55,000 reaches the third band in 2026–27, which is published, but not in the draft for
// 2027–28.
pub fn budget_office() -> (TestClient, TestClient) {
  ((tama, _), (wiri, _)) = (invited("tama", :technical), invited("wiri", :writer))
  publish_year(tama, 2027, new_scale())
  draft_year(tama, 2028, budget_scale())
  _ = publish_example(wiri, details_of("Aroha", :reaches, :third, 55_000))
  (tama, wiri)
}

// Aroha's $55,000 reaches the third band in 2025–26 and 2026–27, which are published, but not in
// the draft for 2027–28, which adds a band.
pub fn new_band_office() -> (TestClient, TestClient) {
  ((tama, _), (wiri, _)) = (invited("tama", :technical), invited("wiri", :writer))
  var details = details_of("Aroha", :reaches, :third, 55_000)
  details.wording.story = "She erns [income]."
  details.wording.lesson = ""
  _ = publish_example(wiri, details)
  for year in [2026, 2027] { publish_year(tama, year, new_scale()) }
  draft_year(tama, 2028, six_bands())
  (tama, wiri)
}

// Priya is example 1 and Aroha is example 2. 2024–25 to 2026–27 are published, and 2027–28 is a
// draft.
pub fn four_year_office() -> (TestClient, TestClient) {
  ((tama, _), (wiri, _)) = (invited("tama", :technical), invited("wiri", :writer))
  _ = publish_example(wiri, details_of("Priya", :reaches, :top, 185_000))
  details = Details { ..details_of("Aroha", :reaches, :third, 55_000), span: Span { first: 2026 } }
  _ = publish_example(wiri, details)
  publish_year(tama, 2025, blended_scale())
  for year in [2026, 2027] { publish_year(tama, year, new_scale()) }
  draft_year(tama, 2028, dearer_scale())
  (tama, wiri)
}
