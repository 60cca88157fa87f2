// Technical staff at work, through the page.
import test_tabs { css }
import server/scenarios { wait }
import ../share/bands { new_scale, old_scale, scale_of }
import ./main { play }
import ./years
import ./helpers/accounts { invited }
import ./helpers/year_calls {
  change_of, draft_year, publish_draft, publish_year, seen_year, withdraw_year,
}

with scenarios, test_tabs

test "the first year is entered by hand, and published" {
  play(() => {
    tab = invited("tama", :technical).0.open_tab("/years")
    tab.click("Start a year")
    expect tab.is_visible("That's 2026–27, from 1 April 2026 to 31 March 2027.")
    tab.click("Add a band")
    tab.type("Limit of band 1", "15,600")
    tab.type("Rate of band 1", "10.5")
    tab.type("Rate of band 2", "30.99")
    expect tab.texts(css(".from")) == ["$1", "$15,601"]
    tab.click("Save as a draft")
    tab.click("Publish 2026–27")
    tab.click("Publish")
    expect tab.texts(css(".bands .range")) == ["$1 to $15,600", "$15,601 and over"]
    expect tab.texts(css(".bands strong")) == ["10.5%", "30.99%"]
    expect tab.texts(css(".history p")) == ["tama published the year", "tama started the draft"]
    tab.click("Rates")
    expect tab.texts(css("tbody :is(th, td)"))[..4]
      == ["2026–27", "Published", "$15,600", "10.5% · 30.99%"]
  })
}

test "the next year starts from the last one's bands, and a lost reply doesn't matter" {
  play(() => {
    (tama, _) = invited("tama", :technical)
    publish_year(tama, 2027, new_scale())
    tab = tama.open_tab("/years/new")
    tab.double_click("Remove band 2")
    tab.click("Add a band before band 1")
    tab.type("Limit of band 1", "5000")
    tab.type("Rate of band 1", "0")
    tab.set_network(:lost_reply(1))
    tab.click("Save as a draft")
    wait(45s)
    expect tab.address() == "/years/2028"
    expect tama.send(Server.years.one(2028)).rates.scale
      == scale_of([(5_000, 0), (15_600, 10.5), (78_100, 30), (180_000, 33)], 39)
  })
}

test "a mistake in the bands is explained, and can't be saved or published" {
  play(() => {
    (tama, _) = invited("tama", :technical)
    draft_year(tama, 2028, new_scale())
    tab = tama.open_tab("/years/2028")
    tab.type("Limit of band 3", "7810")
    expect tab.is_visible("This has to be over $53,500, where band 2 ends.")
    tab.click("Save draft")
    expect tab.has_text(css("form"), "Each band has to end higher than the one before it.")
    tab.type("Limit of band 3", "78100")
    tab.type("Rate of band 3", "300")
    tab.click("Save draft")
    expect tab.is_visible("Enter a rate from 0% to 100%.") and tab.is_disabled("Publish 2027–28")
    expect tama.send(Server.years.one(2028)).rates.scale == new_scale()
  })
}

test "a published year is withdrawn and corrected, and the history shows how" {
  play(() => {
    (tama, _) = invited("tama", :technical)
    publish_year(tama, 2027, new_scale())
    tab = tama.open_tab("/years/2027")
    tab.click("Withdraw to correct")
    tab.click("Withdraw")
    tab.type("Rate of band 3", "31")
    tab.click("Save draft")
    expect tab.texts(css("del")) == ["$53,501 to $78,100 at 30%"]
    expect tab.texts(css("ins")) == ["$53,501 to $78,100 at 31%"]
    tab.click("Delete draft")
    tab.click("Delete")
    expect tab.address() == "/years" and tab.is_visible("No year has been started yet.")
  })
}

test "a writer sees a draft's rates, but no way to change them" {
  play(() => {
    draft_year(invited("tama", :technical).0, 2028, new_scale())
    tab = invited("wiri", :writer).0.open_tab("/years")
    expect not tab.is_visible("Start a year")
    tab.click("2027–28")
    expect tab.is_visible("$53,501 to $78,100") and tab.count(css("main input, main button")) == 0
    tab.visit("/years/new")
    expect tab.is_visible("Only technical staff can change rates.")
  })
}

test "draft figures that were typed aren't left on the device for the next person" {
  play(() => {
    (tama, _) = invited("tama", :technical)
    publish_year(tama, 2027, new_scale())
    draft_year(tama, 2028, new_scale())
    tab = tama.open_tab(each("/years/2028", "/years/new"))
    tab.type("Limit of band 1", "16789")
    wait(5s)
    tab.reload()
    expect not tab.screen().contains("16789")
    for area in test_tabs.TabStorageArea.all {
      expect not tab.stored_keys(area).any(key => (tab.stored(area, key) else "").contains("16789"))
    }
  })
}

test "staff can find out who deleted a published year, and what its rates were" {
  play(() => {
    (tama, _) = invited("tama", :technical)
    publish_year(tama, 2027, scale_of([(15_600, 10.5)], 30))
    withdraw_year(tama, 2027)
    tama.send(Server.years.delete(seen_year(tama, 2027)))
    tab = invited("ann", each(:writer, :technical, :admin)).0.open_tab("/years")
    expect tab.is_visible("2026–27")
    tab.click("2026–27")
    expect tab.texts(css(".history p"))[0] == "tama deleted the draft"
    expect tab.texts(css("del")) == ["$1 to $15,600 at 10.5%", "$15,601 and over at 30%"]
  })
}

test "whatever is done to a year, its whole history is one link from the list of rates" {
  set_time_limit(2m)
  play(() => {
    (tama, _) = invited("tama", :technical)
    tab = tama.open_tab("/years")
    for step in 1..=5 {
      match tama.send(Server.years.list()).first() {
        none => draft_year(tama, 2027, old_scale())
        some(year) if not year.is_draft => withdraw_year(tama, 2027)
        some(year) => match each(0..3) {
          0 => publish_draft(tama, 2027)
          1 => tama.send(Server.years.delete(seen_year(tama, 2027)))
          else => {
            change = change_of(year.rates.scale, scale_of([(step, 10)], 30))
            _ = tama.send(Server.years.save(2027, change))
          }
        }
      }

      tab.visit("/years")
      expect tab.is_visible("2026–27")
      tab.click("2026–27")
      expect tab.count(css(".history li")) == step
    }
  })
}
