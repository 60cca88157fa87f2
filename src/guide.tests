import test_tabs { open_tab }
import server/scenarios { TestClient, anonymous, kill, start, wait }
import ./examples
import ./main { play }
import ./helpers/accounts { invited }
import ./helpers/example_calls { aroha, set_income, set_published }
import ./helpers/offices { open_office }
import ./helpers/year_calls { publish_draft, withdraw_year }

with scenarios

fn incomes_in(reader: TestClient, year: Int) -> List<Int> {
  guide = reader.send(Server.guide.for_year(year)) else panic("a year was asked for")
  guide.entries.map(entry => Int(entry.income))
}

test "a new server tells visitors that nothing is published yet" with test_tabs {
  play(() => {
    expect open_tab("/").is_visible("No tax year has been published yet")
  })
}

test "visitors and readers get a year only while it's published" {
  play(() => {
    (tama, wiri) = open_office()
    outsider = if each(true, false) { anonymous() } else { invited("rua").0 }
    set_income(wiri, 1, 2028, 60_000)
    expect outsider.send(Server.guide.years()) == [YearChoice { year: 2027, is_draft: false }]
    expect incomes_in(outsider, 2028) fails e and e.kind is :not_found
    expect incomes_in(wiri, 2028) == [60_000]

    publish_draft(tama, 2028)
    expect incomes_in(outsider, 2028) == [60_000] and incomes_in(outsider, 2027) == [50_000]
    withdraw_year(tama, 2028)
    expect incomes_in(outsider, 2028) fails e and e.kind is :not_found
  })
}

test "an example is left out while it's unpublished, or misses its point" {
  play(() => {
    (tama, wiri) = open_office()
    _ = wiri.send(Server.examples.add(aroha()))
    publish_draft(tama, 2028)
    expect incomes_in(anonymous(), 2027) == [50_000] and incomes_in(anonymous(), 2028).is_empty()
    set_published(wiri, 1, false)
    expect incomes_in(anonymous(), 2027).is_empty()
  })
}

test "the guide moves on to a new year on 1 April, but not while that's a draft" {
  play(() => {
    (tama, _) = open_office()
    is_published = each(true, false)
    if is_published { publish_draft(tama, 2028) }
    expect anonymous().send(Server.guide.for_year(none))?.year == 2027
    kill()
    wait(24h * 31)
    start([])
    expect anonymous().send(Server.guide.for_year(none))?.year
      == (if is_published { 2028 } else { 2027 })
  })
}
