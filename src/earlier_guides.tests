// test/earlier_guide/ is the data folder of a build from before incomes were fixed. 2025 and 2027
// are published, 2026 was withdrawn and then edited, and 2028 is a draft. 2024 was published,
// withdrawn, deleted and started again. Examples 1 and 2 have a usual income of $55,000, only 1 is
// published, and $56,000 was chosen for it in 2025.
import server/scenarios { anonymous, kill, start }
import ../share/bands { new_scale }
import ./guide
import ./main { play_on }
import ./helpers/accounts { invited }
import ./helpers/example_calls {
  incomes_of, set_published, set_usual_income, set_usual_title, title_in,
}
import ./helpers/year_calls { draft_year, publish_draft }

with scenarios

const head: [u8] = embed "../test/earlier_guide/state.0"
const log: [u8] = embed "../test/earlier_guide/state.1"
const end: [u8] = embed "../test/earlier_guide/state.end"

fn play_earlier_guide(scene: fn()) {
  play_on([("data/state.0", head), ("data/state.1", log), ("data/state.end", end)], scene)
}

test "an earlier guide opens with the same figures, and those that have gone out are fixed" {
  play_earlier_guide(() => {
    (wiri, _) = invited("wiri", :writer)
    expect incomes_of(wiri, 1)
      == [(2028, 55_000), (2027, 55_000), (2026, 55_000), (2025, 56_000), (2024, 55_000)]
    for number in [1, 2] { set_usual_income(wiri, number, 58_001) }
    expect incomes_of(wiri, 1)
      == [(2028, 58_001), (2027, 55_000), (2026, 55_000), (2025, 56_000), (2024, 58_001)]
    expect incomes_of(wiri, 2)
      == [(2028, 58_001), (2027, 58_001), (2026, 58_001), (2025, 58_001), (2024, 58_001)]

    draft_year(invited("tama", :technical).0, 2029, new_scale())
    expect incomes_of(wiri, 1)[0] == (2029, 58_001)
  })
}

test "a later start doesn't fix an example that was published while a year was withdrawn" {
  play_earlier_guide(() => {
    (wiri, _) = invited("wiri", :writer)
    set_published(wiri, 2, true)
    kill()
    start([])
    set_usual_income(wiri, 2, 58_001)
    expect incomes_of(wiri, 2)
      == [(2028, 58_001), (2027, 55_000), (2026, 58_001), (2025, 55_000), (2024, 58_001)]
  })
}

test "an earlier guide has no corrections, and its wording is fixed wherever an income is" {
  play_earlier_guide(() => {
    ((wiri, _), (tama, _)) = (invited("wiri", :writer), invited("tama", :technical))
    before = [2025, 2027].map(year => anonymous().send(Server.guide.for_year(year)))
    expect before.all(it => it?.entries.size == 1 and it?.corrections.size == 0)
    for number in [1, 2] { set_usual_title(wiri, number, "New") }
    expect [2025, 2027].map(year => anonymous().send(Server.guide.for_year(year))) == before

    years = [2028, 2027, 2026, 2025, 2024]
    expect years.filter(year => title_in(wiri, 1, year) == "New") == [2028, 2024]
    expect years.all(year => title_in(wiri, 2, year) == "New")

    // Its history says which years have been published before.
    for (year, count) in [(2028, 0), (2026, 1), (2024, 1)] {
      publish_draft(tama, year)
      expect anonymous().send(Server.guide.for_year(year))?.corrections.size == count
    }
  })
}
