// The guide on paper.
import test_tabs { css }
import server/scenarios { TestClient, anonymous }
import ./main { play }
import ./helpers/accounts { invited }
import ./helpers/example_calls { details_of, publish_example, set_income }
import ./helpers/offices { budget_office }
import ./helpers/screens { printed }

with scenarios, test_tabs

// Hemi's example misses its point in both years. Returns a writer.
fn office_with_a_miss() -> TestClient {
  (_, wiri) = budget_office()
  _ = publish_example(wiri, details_of("Hemi", :reaches, :third, 50_000))
  wiri
}

test "a printed year has no name, and nothing that's meant for staff" {
  play(() => {
    wiri = office_with_a_miss()
    sheet = printed(if each(true, false) { wiri } else { anonymous() }, "/").screen()
    expect sheet.contains("$8,720.50")
    for unfit in ["wiri", "Left out of this year", "Staff sign-in"] {
      expect not sheet.contains(unfit)
    }
  })
}

test "a published year prints the same for everyone, with each part in the same place" {
  set_time_limit(2m)
  play(() => {
    _ = office_with_a_miss()
    (ann, _) = invited("ann", each(:reader, :writer, :technical, :admin))
    for address in ["/", "/calculator"] {
      (theirs, visitors) = (printed(ann, address), printed(anonymous(), address))
      expect theirs.screen() == visitors.screen()
      parts = css(".brand, h1, .card")
      expect theirs.bounding_boxes(parts) == visitors.bounding_boxes(parts)
    }
  })
}

test "a printed draft keeps its warnings" {
  play(() => {
    wiri = office_with_a_miss()
    _ = publish_example(wiri, details_of("Sione", :reaches, :third, 60_000))
    sheet = printed(wiri, "/?year=2028").screen()
    for warning in ["2027–28 is a draft.", "Draft rates", "Left out of this year"] {
      expect sheet.contains(warning)
    }
  })
}

test "a year prints with its corrections at the end, the same for a writer as for a visitor" {
  play(() => {
    wiri = office_with_a_miss()
    set_income(wiri, 1, 2027, 60_000)
    sheet = printed(anonymous(), "/").screen()
    expect sheet == printed(wiri, "/").screen()
    expect sheet.contains("Example 1, “Aroha”, was changed.") and sheet.trim().ends_with("A test")
  })
}
