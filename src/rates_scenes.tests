// Technical staff at work, through the page.
import test_tabs { css }
import server/scenarios { TestClient, wait }
import ../share/bands { new_scale, old_scale, scale_of }
import ../share/figures { Income }
import ./examples
import ./main { play }
import ./years
import ./helpers/accounts { invited }
import ./helpers/example_calls { details_of, set_income, set_published, set_usual_income }
import ./helpers/offices { budget_office }
import ./helpers/screens { asked_to_delete, question }
import ./helpers/year_calls {
  change_of, draft_year, publish_draft, publish_year, seen_year, withdraw_year,
}

with scenarios, test_tabs

test "the first year is entered by hand, and published" {
  play(() => {
    tab = invited("tama", :technical).0.open_tab("/years")
    tab.click("Start a year")
    expect tab.is_visible("That's 2026–27, from 1 April 2026 to 31 March 2027.")
    tab.click("Add a band")
    tab.type("Limit of band 1", "15,600")
    tab.type("Rate of band 1", "10.5")
    tab.type("Rate of band 2", "30.99")
    expect tab.texts(css(".from")) == ["$1", "$15,601"]
    tab.click("Save as a draft")
    tab.click("Publish 2026–27")
    tab.click("Publish")
    expect tab.texts(css(".bands .range")) == ["$1 to $15,600", "$15,601 and over"]
    expect tab.texts(css(".bands strong")) == ["10.5%", "30.99%"]
    expect tab.texts(css(".history p")) == ["tama published the year", "tama started the draft"]
    tab.click("Rates")
    expect tab.texts(css("tbody :is(th, td)"))[..4]
      == ["2026–27", "Published", "$15,600", "10.5% · 30.99%"]
  })
}

test "the next year starts from the last one's bands, and a lost reply doesn't matter" {
  play(() => {
    (tama, _) = invited("tama", :technical)
    publish_year(tama, 2027, new_scale())
    tab = tama.open_tab("/years/new")
    tab.double_click("Remove band 2")
    tab.click("Add a band before band 1")
    tab.type("Limit of band 1", "5000")
    tab.type("Rate of band 1", "0")
    tab.set_network(:lost_reply(1))
    tab.click("Save as a draft")
    wait(45s)
    expect tab.address() == "/years/2028"
    expect tama.send(Server.years.one(2028)).rates.scale
      == scale_of([(5_000, 0), (15_600, 10.5), (78_100, 30), (180_000, 33)], 39)
  })
}

test "a mistake in the bands is explained, and can't be saved or published" {
  play(() => {
    (tama, _) = invited("tama", :technical)
    draft_year(tama, 2028, new_scale())
    tab = tama.open_tab("/years/2028")
    tab.type("Limit of band 3", "7810")
    expect tab.is_visible("This has to be over $53,500, where band 2 ends.")
    tab.click("Save draft")
    expect tab.has_text(css("form"), "Each band has to end higher than the one before it.")
    tab.type("Limit of band 3", "78100")
    tab.type("Rate of band 3", "300")
    tab.click("Save draft")
    expect tab.is_visible("Enter a rate from 0% to 100%.") and tab.is_disabled("Publish 2027–28")
    expect tama.send(Server.years.one(2028)).rates.scale == new_scale()
  })
}

test "a published year is withdrawn and corrected, and the history shows how" {
  play(() => {
    (tama, _) = invited("tama", :technical)
    publish_year(tama, 2027, new_scale())
    tab = tama.open_tab("/years/2027")
    tab.click("Withdraw to correct")
    tab.click("Withdraw")
    tab.type("Rate of band 3", "31")
    tab.click("Save draft")
    expect tab.texts(css("del")) == ["$53,501 to $78,100 at 30%"]
    expect tab.texts(css("ins")) == ["$53,501 to $78,100 at 31%"]
    tab.click("Delete draft")
    tab.click("Delete")
    expect tab.address() == "/years" and tab.is_visible("No year has been started yet.")
  })
}

test "a colleague's change while the question is open stops the year from being published" {
  play(() => {
    ((tama, _), (mei, _)) = (invited("tama", :technical), invited("mei", :technical))
    draft_year(tama, 2028, old_scale())
    tab = tama.open_tab("/years/2028")
    tab.click("Publish 2027–28")
    _ = mei.send(Server.years.save(2028, change_of(old_scale(), new_scale())))
    wait(15s)
    tab.click("Publish")
    expect tab.has_text(css("body"), "has changed since")
      and tama.send(Server.years.one(2028)).is_draft
  })
}

test "a writer sees a draft's rates, but no way to change them" {
  play(() => {
    draft_year(invited("tama", :technical).0, 2028, new_scale())
    tab = invited("wiri", :writer).0.open_tab("/years")
    expect not tab.is_visible("Start a year")
    tab.click("2027–28")
    expect tab.is_visible("$53,501 to $78,100") and tab.count(css("main input, main button")) == 0
    tab.visit("/years/new")
    expect tab.is_visible("Only technical staff can change rates.")
  })
}

test "draft figures that were typed aren't left on the device for the next person" {
  play(() => {
    (tama, _) = invited("tama", :technical)
    publish_year(tama, 2027, new_scale())
    draft_year(tama, 2028, new_scale())
    tab = tama.open_tab(each("/years/2028", "/years/new"))
    tab.type("Limit of band 1", "16789")
    wait(5s)
    tab.reload()
    expect not tab.screen().contains("16789")
    for area in test_tabs.TabStorageArea.all {
      expect not tab.stored_keys(area).any(key => (tab.stored(area, key) else "").contains("16789"))
    }
  })
}

test "staff can find out who deleted a published year, and what its rates were" {
  play(() => {
    (tama, _) = invited("tama", :technical)
    publish_year(tama, 2027, scale_of([(15_600, 10.5)], 30))
    withdraw_year(tama, 2027)
    tama.send(Server.years.delete(seen_year(tama, 2027)))
    tab = invited("ann", each(:writer, :technical, :admin)).0.open_tab("/years")
    expect tab.is_visible("2026–27")
    tab.click("2026–27")
    expect tab.texts(css(".history p"))[0] == "tama deleted the draft"
    expect tab.texts(css("del")) == ["$1 to $15,600 at 10.5%", "$15,601 and over at 30%"]
  })
}

test "whatever is done to a year, its whole history is one link from the list of rates" {
  set_time_limit(2m)
  play(() => {
    (tama, _) = invited("tama", :technical)
    tab = tama.open_tab("/years")
    for step in 1..=5 {
      match tama.send(Server.years.list()).first() {
        none => draft_year(tama, 2027, old_scale())
        some(year) if not year.is_draft => withdraw_year(tama, 2027)
        some(year) => match each(0..3) {
          0 => publish_draft(tama, 2027)
          1 => tama.send(Server.years.delete(seen_year(tama, 2027)))
          else => {
            change = change_of(year.rates.scale, scale_of([(step, 10)], 30))
            _ = tama.send(Server.years.save(2027, change))
          }
        }
      }

      tab.visit("/years")
      expect tab.is_visible("2026–27")
      tab.click("2026–27")
      expect tab.count(css(".history li")) == step
    }
  })
}

test "the question on deleting a draft says if a writer's income will be lost" {
  play(() => {
    (tama, wiri) = budget_office()
    expect not question(asked_to_delete(tama, 2028)).contains("income")
    set_income(wiri, 1, 2028, 60_000)
    expect question(asked_to_delete(tama, 2028)).contains("1 example's income will be lost")
  })
}

// How an example may come by its income in 2026–27, whose third band is $53,501 to $78,100.
table Origin            | differs: Bool {
  usual                 | false
  fixed_at_usual        | false
  chosen_and_then_usual | false
  chosen                | true
  chosen_unpublished    | true
  taken_over            | true
  fixed_and_left_behind | true
  fixed_where_it_misses | true
}

// Adds an example in a guide where 2025–26 is published, and 2026–27 is about to be.
fn add_with_origin(writer: TestClient, origin: Origin) -> Int {
  income: Income = if origin is :fixed_where_it_misses { 50_000 } else { 55_000 }
  number = writer.send(Server.examples.add(details_of("Aroha", :reaches, :third, income)))
  if origin is not (:usual | :chosen_unpublished) { set_published(writer, number, true) }
  if origin is :taken_over { set_income(writer, number, 2026, 60_000) }
  number
}

test "the question counts each example whose income there isn't its usual one, for any reason" {
  set_time_limit(2m)
  play(() => {
    ((tama, _), (wiri, _)) = (invited("tama", :technical), invited("wiri", :writer))
    publish_year(tama, 2026, new_scale())
    origins: List<Origin> = [Origin.all[each(0..Origin.all.size)], each(:usual, :chosen)]
    numbers = origins.map(origin => add_with_origin(wiri, origin))
    publish_year(tama, 2027, new_scale())
    withdraw_year(tama, 2027)
    for at, origin in origins {
      if origin is :chosen | :chosen_unpublished | :chosen_and_then_usual {
        set_income(wiri, numbers[at], 2027, 60_000)
      }

      if origin is :fixed_and_left_behind | :fixed_where_it_misses | :chosen_and_then_usual {
        set_usual_income(wiri, numbers[at], 60_000)
      }
    }

    said = question(asked_to_delete(tama, 2027))
    expect match origins.count(origin => origin.differs) {
      0 => not said.contains("income")
      1 => said.contains("1 example's income will be lost")
      else => said.contains("2 examples' incomes will be lost")
    }
  })
}
