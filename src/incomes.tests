import calls { Edit }
import server/scenarios { TestClient }
import ../share/bands { blended_scale, new_scale, old_scale, scale_of }
import ./examples { Details }
import ./main { play }
import ./years
import ./helpers/example_calls {
  aroha, delete_example, incomes_of, publish_example, seen_placement, set_income,
}
import ./helpers/offices { open_office }
import ./helpers/year_calls { change_of, draft_year, publish_draft, publish_year, withdraw_year }

with scenarios

test "a year's own income lasts through changes to that year, and leaves the others alone" {
  play(() => {
    (tama, wiri) = open_office()
    set_income(wiri, 1, 2028, 75_000)
    _ = tama.send(Server.years.save(2028, change_of(new_scale(), blended_scale())))
    publish_draft(tama, 2028)
    withdraw_year(tama, 2028)
    expect incomes_of(wiri, 1) == [(2028, 75_000), (2027, 50_000)]
  })
}

test "a year that's set back to the usual income follows that again, unless it's fixed" {
  play(() => {
    (_, wiri) = open_office()
    hemi = wiri.send(Server.examples.add(aroha()))
    for number in [1, hemi] {
      set_income(wiri, number, 2028, 75_000)
      set_income(wiri, number, 2027, 60_000)
      set_income(wiri, number, 2027, 50_000)
      raise = Edit.of(aroha(), Details { ..aroha(), income: 51_000 })
      _ = wiri.send(Server.examples.save(number, raise))
    }

    expect incomes_of(wiri, hemi) == [(2028, 75_000), (2027, 51_000)]
    expect incomes_of(wiri, 1) == [(2028, 75_000), (2027, 50_000)]
  })
}

test "a new year takes over the incomes of the published year before it, and not a draft's" {
  play(() => {
    (tama, wiri) = open_office()
    publish_year(tama, 2025, old_scale())
    set_income(wiri, 1, 2027, 60_000)
    set_income(wiri, 1, 2028, 75_000)
    for year in [2026, 2029] { draft_year(tama, year, new_scale()) }
    expect incomes_of(wiri, 1)
      == [(2029, 60_000), (2028, 75_000), (2027, 60_000), (2026, 50_000), (2025, 50_000)]
  })
}

test "an income that wouldn't make the point is refused, with the range that would" {
  play(() => {
    (tama, wiri) = open_office()
    expect set_income(wiri, 1, 2028, each(53_500, 78_101)) fails e
      and e.message.ends_with("wouldn't make the point. In 2027–28 it takes $53,501 to $78,100.")
    draft_year(tama, 2029, scale_of([], 20))
    expect set_income(wiri, 1, 2029, 60_000) fails e and e.message.starts_with("No income would")
  })
}

test "an income can't be set by anyone but a writer, or from a screen that's out of date" {
  play(() => {
    (tama, wiri) = open_office()
    setting = Server.incomes.set(seen_placement(wiri, 1, 2028), 60_000)
    expect tama.send(setting) fails e and e.message == "Only writers can change examples."
    set_income(wiri, 1, 2028, 75_000)
    expect wiri.send(setting) fails e and e.code == "changed_elsewhere"
    delete_example(wiri, 1)
    expect wiri.send(setting) fails e and e.message.contains("deleted")
  })
}

// This query doesn't ask whether the example exists, so it would show an income that was left over.
fn own_incomes(writer: TestClient, number: Int) -> List<Income?> {
  writer.send(Server.incomes.settings(number)).map(setting => setting.own_income)
}

test "deleting an example clears its income from each year, and no other example's" {
  play(() => {
    (tama, wiri) = open_office()
    publish_year(tama, 2025, old_scale())
    _ = publish_example(wiri, aroha())
    for year in [2025, 2027, 2028] {
      set_income(wiri, 1, year, 61_000)
      set_income(wiri, 2, year, 62_000)
    }

    expect own_incomes(wiri, 1) == [61_000, 61_000, 61_000]
    delete_example(wiri, 1)
    expect own_incomes(wiri, 1) == [none, none, none]
    expect own_incomes(wiri, 2) == [62_000, 62_000, 62_000]
  })
}
