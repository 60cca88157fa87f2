// The question before a year is published lists what might give another year's draft away.
import test_tabs { css, open_tab }
import server/scenarios
import ../share/bands { blended_scale, new_scale }
import ../share/tax_year { Span }
import ./examples { Details }
import ./main { play }
import ./years
import ./helpers/example_calls { details_of, edit_details, publish_example, set_usual_income }
import ./helpers/offices { four_year_office }
import ./helpers/screens { asked_to_publish, question }
import ./helpers/year_calls { draft_year, seen_year, withdraw_year }

with scenarios, test_tabs

const budget_news = "The third rate rises to 31% in the Budget."

test "an example that was written for one draft is listed before it goes out with another" {
  play(() => {
    (tama, wiri) = four_year_office()
    var hemi = Details { ..details_of("Hemi", :reaches, :top, 190_001), span: Span { first: 2028 } }
    hemi.wording.story = budget_news
    _ = publish_example(wiri, hemi)
    draft_year(tama, 2029, new_scale())
    tab = asked_to_publish(tama, 2029)
    for text in ["2027–28", "Check that nothing", "Hemi", "$190,001", budget_news] {
      expect question(tab).contains(text)
    }

    expect not question(tab).contains("Priya") and not question(tab).contains("Aroha")
    tab.click("Cancel")
    expect tab.count(css("dialog")) == 0 and tama.send(Server.years.one(2029)).is_draft

    tama.send(Server.years.delete(seen_year(tama, 2029)))
    expect asked_to_publish(tama, 2028).texts(css("dialog :is(h2, p, li, button)"))
      == ["Publish 2027–28?", "Visitors will see these rates straight away.", "Cancel", "Publish"]
  })
}

test "a usual income is listed too, and a writer's change shows in the question without stopping it" {
  play(() => {
    (tama, wiri) = four_year_office()
    set_usual_income(wiri, 1, 190_001)
    draft_year(tama, 2024, blended_scale())
    tab = asked_to_publish(tama, 2024)
    for text in ["2027–28", "Priya", "$190,001"] { expect question(tab).contains(text) }

    edit_details(wiri, 1, it => { it.wording.story = "Priya is a surgeon." })
    if each(true, false) {
      expect test_tabs.becomes_true(5s, () => question(tab).contains("Priya is a surgeon."))
    }

    tab.click("Publish")
    expect open_tab("/?year=2024").texts(css(".story")) == ["Priya is a surgeon."]
  })
}

test "a withdrawn year is named beside a draft, and the examples are listed by number" {
  play(() => {
    (tama, wiri) = four_year_office()
    withdraw_year(tama, 2027)
    set_usual_income(wiri, 1, 190_001)
    set_usual_income(wiri, 2, 60_000)
    draft_year(tama, 2029, new_scale())
    tab = asked_to_publish(tama, 2029)
    expect tab.texts(css("dialog .check")) == [
      "2 examples will be shown with a usual income or wording that visitors can't yet read in any year. Check that nothing below gives away 2026–27, 2027–28, which aren't published.",
    ]
    listed = tab.texts(css("dialog li"))
    expect listed.size == 2 and listed[0].starts_with("Example 1 Priya $190,001,")
    expect listed[1].starts_with("Example 2 Aroha $60,000,")
  })
}
