// Finding and mending the examples that a change of rates has broken, through the page.
import test_tabs { css, open_tab }
import server/scenarios { TestClient, becomes_true }
import ../share/bands { new_scale, old_scale }
import ./examples
import ./main { play }
import ./years
import ./helpers/example_calls { details_of, publish_example, seen_placement }
import ./helpers/offices { open_office }
import ./helpers/year_calls { change_of }

with scenarios, test_tabs

// Adds three examples to Aroha's. Only Priya's makes its point in the draft year.
fn busy_office() -> (TestClient, TestClient) {
  (tama, wiri) = open_office()
  _ = publish_example(wiri, details_of("Sione", :fills, :first, 14_000))
  _ = publish_example(wiri, details_of("Priya", :reaches, :top, 200_000))
  _ = wiri.send(Server.examples.add(details_of("Hemi", :just_enters, :sixth, 70_500)))
  (tama, wiri)
}

test "each example that misses its point is listed, with the incomes that would work" {
  play(() => {
    tab = busy_office().1.open_tab("/review")
    expect tab.is_visible("3 examples miss their point in 2027–28")
    expect tab.texts(css(".miss h2")) == ["Aroha's pay rise", "Sione", "Hemi"]
    expect tab.texts(css(".reason")) == [
      "$50,000 lands in the second band.",
      "$14,000 is $1,600 short of filling it.",
      "This year has no sixth band.",
    ]
    expect tab.texts(css(".intended .rate")) == ["30%", "10.5%"]
    expect tab.texts(css(".incomes")) == ["$53,501 to $78,100", "exactly $15,600", "None"]
    expect tab.texts(css("tbody :is(th, td)"))
      == ["Priya", "3", "$180,001 or more", "$200,000", "$57,077.50"]

    tab.click("1 in 2026–27")
    expect tab.texts(css(".miss h2")) == ["Hemi"]
  })
}

test "a writer mends one example with the suggested income, and another with their own" {
  play(() => {
    (_, wiri) = busy_office()
    tab = wiri.open_tab("/review")
    tab.click("Use in 2027–28 for example 2")
    tab.type("Income for example 1", "53,500")
    tab.click("Use in 2027–28 for example 1")
    expect tab.is_visible(
      "$53,500 wouldn't make the point. In 2027–28 it takes $53,501 to $78,100."
    )
    tab.type("Income for example 1", "60,000")
    tab.click("Use in 2027–28 for example 1")
    expect tab.is_visible("1 example misses its point in 2027–28")
    expect tab.is_visible("$10,220.50") and tab.is_visible("$1,638.00")
    expect tab.has_text(css("body"), "Example 1 makes its point in 2027–28.")
    expect seen_placement(wiri, 1, 2027).value.income == 50_000
  })
}

test "the list follows a change of rates without being reloaded" {
  play(() => {
    (tama, wiri) = open_office()
    tab = wiri.open_tab("/review")
    _ = tama.send(Server.years.save(2028, change_of(new_scale(), old_scale())))
    expect becomes_true(15s, () => tab.is_visible("Every example makes its point in 2027–28"))
  })
}

test "technical staff can read the list but not mend it, and a visitor is asked to sign in" {
  play(() => {
    tab = open_office().0.open_tab("/review")
    expect tab.is_visible("$53,501 to $78,100") and tab.count(css("main form")) == 0
    expect open_tab("/review").is_visible("Forgot your password?")
  })
}

test "technical staff see what their bands would break as they type, and before they publish" {
  play(() => {
    tab = busy_office().0.open_tab("/years/2028")
    expect tab.texts(css(".impact a")) == ["Aroha's pay rise", "Sione", "Hemi"]
    tab.type("Limit of band 1", "14000")
    tab.type("Limit of band 4", "200000")
    expect tab.texts(css(".impact a")) == ["Aroha's pay rise", "Priya", "Hemi"]
    tab.click("Save draft")
    tab.click("Publish 2027–28")

    // Hemi's isn't published, so visitors won't miss it.
    expect tab.has_text(css("dialog"), "2 examples will be left out")
  })
}

test "the guide tells staff how many examples it has left out" {
  play(() => {
    tab = busy_office().1.open_tab("/?year=2028")
    expect tab.texts(css("article h2")) == ["Priya"]
    tab.click("2 examples that miss their point")
    expect tab.address() == "/review?year=2028"
  })
}

test "an example that still fits is marked if its wording has a figure that was typed by hand" {
  play(() => {
    (_, wiri) = busy_office()
    var details = details_of("Lee", :reaches, :first, 9_000)
    details.wording.lesson = "It's all taxed at 10.5%."
    _ = publish_example(wiri, details)
    tab = wiri.open_tab("/review")
    expect tab.texts(css("tbody tr:has(.badge) .row-link")) == ["Lee"]
  })
}
