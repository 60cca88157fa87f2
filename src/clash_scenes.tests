// Two people change the same thing. Before the second chooses, they're told what Keep mine
// replaces.
import test_tabs { BrowserTab, css }
import server/scenarios { TestClient, wait }
import ../share/bands { Scale, scale_of }
import ./comparison_scenes { dearer_scale, four_year_office }
import ./main { play }
import ./people { invited }
import ./years { change_of }

with scenarios, test_tabs

// Tama types 11% for band 1 of 2027–28, and presses Save after Mei has saved `theirs`.
fn clash_with(theirs: Scale) -> (TestClient, BrowserTab) {
  ((tama, _), (mei, _)) = (four_year_office(), invited("mei", :technical))
  tab = tama.open_tab("/years/2028")
  tab.type("Rate of band 1", "11")
  _ = mei.send(Server.years.save(2028, change_of(dearer_scale(), theirs)))
  wait(each(0s, 5s))
  tab.click("Save draft")
  expect saved_scale(tama) == theirs and not tab.screen().contains("Scale lower")
  (tama, tab)
}

fn saved_scale(staff: TestClient) -> Scale { staff.send(Server.years.one(2028)).rates.scale }

test "Keep mine says that it would replace a colleague's limit, and then does just that" {
  play(() => {
    theirs = scale_of([(15_600, 10.5), (53_500, 17.5), (80_000, 31), (180_000, 33)], 39)
    (tama, tab) = clash_with(theirs)
    expect tab.texts(css(".clash li")) == [
      "Keep mine would replace band 1's rate of 10.5% with 11%.",
      "Keep mine would replace band 3's limit of $80,000 with $78,100.",
    ]

    keeps_mine = each(true, false)
    tab.click(if keeps_mine { "Keep mine" } else { "Use theirs" })
    tab.click("Save draft")
    mine = scale_of([(15_600, 11), (53_500, 17.5), (78_100, 31), (180_000, 33)], 39)
    expect saved_scale(tama) == (if keeps_mine { mine } else { theirs })
    expect tab.count(css(".clash")) == 0
  })
}

test "if a colleague has added a band, both sets are shown whole" {
  play(() => {
    (_, tab) = clash_with(
      scale_of([(15_600, 10.5), (53_500, 17.5), (78_100, 31), (180_000, 33), (250_000, 36)], 39)
    )
    shared: List<Text> = [
      "$15,601 to $53,500 at 17.5%",
      "$53,501 to $78,100 at 31%",
      "$78,101 to $180,000 at 33%",
    ]
    expect tab.texts(css(".clash .theirs li"))
      == ["$1 to $15,600 at 10.5%"]
        + shared
        + ["$180,001 to $250,000 at 36%", "$250,001 and over at 39%"]
    expect tab.texts(css(".clash .mine li"))
      == ["$1 to $15,600 at 11%"] + shared + ["$180,001 and over at 39%"]
  })
}
