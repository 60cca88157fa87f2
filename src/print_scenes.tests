// The guide on paper.
import test_tabs
import server/scenarios { TestClient, anonymous }
import ./examples { details_of, publish_example }
import ./fixing_scenes { budget_office }
import ./main { play }

with scenarios, test_tabs

// Hemi's example misses its point in both years. Returns a writer.
fn office_with_a_miss() -> TestClient {
  (_, wiri) = budget_office()
  _ = publish_example(wiri, details_of("Hemi", :reaches, :third, 50_000))
  wiri
}

fn printed(person: TestClient, address: Str) -> Text {
  tab = person.open_tab(address)
  tab.set_printing(true)
  tab.screen()
}

test "a printed year has no name, and nothing that's meant for staff" {
  play(() => {
    wiri = office_with_a_miss()
    sheet = printed(if each(true, false) { wiri } else { anonymous() }, "/")
    expect sheet.contains("$8,720.50")
    for unfit in ["wiri", "Left out of this year", "Staff sign-in"] {
      expect not sheet.contains(unfit)
    }
  })
}
