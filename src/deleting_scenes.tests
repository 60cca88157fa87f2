// Deleting a draft erases no income or wording that its question didn't count.
import test_tabs
import server/scenarios { TestClient, wait }
import ./main { play }
import ./years
import ./helpers/example_calls { set_version, version_in }
import ./helpers/offices { four_year_office }
import ./helpers/screens { asked_to_delete, asked_to_publish, question }

with scenarios, test_tabs

// Gives Aroha her own income and situation in 2027–28.
fn mend_aroha(writer: TestClient) {
  var version = version_in(writer, 2, 2028)
  version.income = 60_000
  version.wording.story = "Aroha has had a rise."
  set_version(writer, 2, 2028, version)
}

test "a writer's change while the question is open stops a draft from being deleted" {
  play(() => {
    (tama, wiri) = four_year_office()
    tab = asked_to_delete(tama, 2028)
    expect question(tab) == "Delete the draft for 2027–28? Cancel Delete"
    mend_aroha(wiri)
    wait(each(0s, 5s))
    tab.click("Delete")
    expect tab.address() == "/years/2028" and tab.screen().contains("Nothing was deleted, because")
    kept = version_in(wiri, 2, 2028)
    expect kept.income == 60_000 and kept.wording.story == "Aroha has had a rise."

    tab.click("Delete draft")
    for what in ["income", "wording"] {
      expect question(tab).contains("1 example's {what} will be lost")
    }

    tab.click("Delete")
    expect tab.address() == "/years" and tama.send(Server.years.list())[0].year == 2027
  })
}

test "the same change doesn't stop the draft from being published" {
  play(() => {
    (tama, wiri) = four_year_office()
    tab = asked_to_publish(tama, 2028)
    mend_aroha(wiri)
    wait(each(0s, 5s))
    tab.click("Publish")
    expect not tama.send(Server.years.one(2028)).is_draft
  })
}
