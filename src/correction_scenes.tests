// Correcting a published year in the open. A scene starts on 1 March 2027, in New Zealand too.
import calls { Edit }
import tasks
import test_tabs { css, open_tab }
import server/scenarios { anonymous, kill, start, wait }
import ../share/bands { new_scale }
import ../share/correction { Effect, Notice }
import ../share/wording { Version }
import ./corrections
import ./examples
import ./guide
import ./main { play }
import ./wordings
import ./years
import ./helpers/accounts { invited }
import ./helpers/example_calls {
  delete_example, details_of, publish_example, seen_example, set_income, set_title_in,
  set_usual_title, told_of, version_in,
}
import ./helpers/offices { four_year_office, new_band_office }
import ./helpers/screens { corrections_in, give_reason, last_year, sent_to_visitors, totals_in }
import ./helpers/year_calls { delete_year, publish_draft, publish_year, seen_year, withdraw_year }

with scenarios, test_tabs

test "a year that's published again says so, even if it was deleted and started afresh" {
  play(() => {
    (tama, wiri) = new_band_office()
    expect not open_tab("/").is_visible("Corrections")
    withdraw_year(tama, 2027)
    tab = wiri.open_tab("/examples/1?year=2027")
    tab.type("Income for example 1", "60,000")
    tab.click("Use in 2026–27 for example 1")
    publish_draft(tama, 2027)
    expect totals_in(2027) == ["$60,000", "$10,220.50"]
    expect corrections_in(2027) == ["1 March 2027", "Withdrawn and reissued"]
    expect corrections_in(2026).is_empty()

    withdraw_year(tama, 2027)
    expect not sent_to_visitors().any(reply => reply.contains("reissued"))
    delete_year(tama, 2027)
    tab.visit("/years/2027/history")
    expect tab.texts(css(".corrections .maker")) == ["Made by tama"]

    wait(2h)  // It's now after midnight in New Zealand, and still 1 March in UTC.
    publish_year(tama, 2027, new_scale())
    expect corrections_in(2027)
      == ["2 March 2027", "Withdrawn and reissued", "1 March 2027", "Withdrawn and reissued"]
  })
}

test "a draft that was deleted unpublished has no correction when it's first published" {
  play(() => {
    (tama, _) = new_band_office()
    delete_year(tama, 2028)
    publish_year(tama, 2028, new_scale())
    expect corrections_in(2028).is_empty()
  })
}

// ## Publishing, unpublishing and deleting

test "unpublishing, publishing and deleting each ask why, and correct each published year" {
  play(() => {
    tab = new_band_office().1.open_tab("/examples/1")
    tab.click("Unpublish")
    expect tab.is_visible("It will be removed from 2026–27, 2025–26 straight away.")
    tab.type("Reason", "Under review")
    tab.click("Unpublish example")

    tab.click("Publish")
    expect tab.value("Reason") == ""
    tab.type("Reason", "Reviewed")
    tab.click("Publish example")

    tab.click("Delete")
    tab.type("Reason", "No longer needed")
    tab.click("Delete example")
    for year in [2026, 2027] {
      expect corrections_in(year).chunks(3).map(lines => lines.join(" ")) == [
        "1 March 2027 Example 1, “Aroha”, was removed. No longer needed",
        "1 March 2027 Example 1, “Aroha”, was added. Reviewed",
        "1 March 2027 Example 1, “Aroha”, was removed. Under review",
      ]
    }

    tab.visit("/years/2028")
    expect not tab.is_visible("Corrections")
  })
}

test "a removal has the title that visitors read, and not a newer usual one" {
  play(() => {
    (_, wiri) = new_band_office()
    set_usual_title(wiri, 1, "Aroha's tax cut")
    delete_example(wiri, 1)
    expect corrections_in(2027)[1] == "Example 1, “Aroha”, was removed."
    expect not sent_to_visitors().any(reply => reply.contains("tax cut"))
  })
}

test "nothing changes if the question is cancelled, or the server is sent no reason or a wrong list" {
  play(() => {
    (_, wiri) = new_band_office()
    before = sent_to_visitors()
    tab = wiri.open_tab("/examples/1")
    tab.click(each("Unpublish", "Delete"))
    tab.type("Reason", "Not sure")
    if each(true, false) { tab.click("Cancel") } else { tab.press("escape") }
    expect tab.count(css("dialog")) == 0

    seen = seen_example(wiri, 1)
    expect wiri.send(Server.examples.unpublish(seen)) fails e
      and e.message.contains("in 2026–27, 2025–26, so it needs a reason")
    lists: List<List<Int>> = [[], [2027], [2026, 2027, 2028]]
    for years in lists {
      notice = Notice { told: Map.of(years, year => (year, Effect.removed)), reason: "Why not" }
      expect wiri.send(Server.examples.delete(seen, notice)) fails e
        and e.code == "correction_changed"
    }

    expect sent_to_visitors() == before and seen_example(wiri, 1).value == seen.value
  })
}

test "a correction is made once, whatever the network does" {
  play(() => {
    tab = new_band_office().1.open_tab("/examples/1")
    tab.click("Unpublish")
    tab.type("Reason", "Under review")
    tab.set_network(each(:lost_request(1), :lost_reply(1)))
    tab.click("Unpublish example")
    wait(45s)
    expect tab.is_visible("Unpublished") and corrections_in(2027).size == 3
  })
}

// ## Wording, incomes, and first and last years

test "mending a typo needs a reason, and only staff can see who did it and what was there" {
  play(() => {
    (tama, wiri) = new_band_office()
    before = sent_to_visitors()
    tab = wiri.open_tab("/examples/1/edit")
    tab.type("The situation", "She earns [income].")
    for year in ["2026–27", "2025–26"] { tab.click("Use it in {year} too") }
    tab.click("Save")
    expect tab.has_text(css("dialog"), "an income of $55,000 in 2026–27, $55,000 in 2025–26.")
    for unfit in [Text("   "), "x".repeat(301)] {
      give_reason(tab, unfit)
      expect tab.is_visible("Give a reason, of up to 300 characters.")
        and sent_to_visitors() == before
    }

    give_reason(tab, "Spelling")
    for year in [2026, 2027] {
      expect open_tab("/?year={year}").is_visible("She earns $55,000.")
      expect corrections_in(year)
        == ["1 March 2027", "Example 1, “Aroha”, was changed.", "Spelling"]
    }

    rates = tama.open_tab("/years/2027")
    expect rates.is_visible("Made by wiri")
    expect rates.texts(css(".version div")) == [
      "Aroha", "$55,000, which reaches the third band", "She erns [income].",
      "Aroha", "$55,000, which reaches the third band", "She earns [income].",
    ]
    expect not sent_to_visitors().any(reply => reply.contains("wiri") or reply.contains("erns"))
    expect invited("rua").0.send(Server.corrections.of_year(2027)) fails e and e.kind is :forbidden
  })
}

test "the server refuses a reason that's blank or too long, however it's sent" {
  play(() => {
    (_, wiri) = new_band_office()
    seen = wiri.post_call(Server.examples.one(1)).body
    told = `[[2026,"removed"],[2027,"removed"]]`
    for reason in [Text(""), "   ", "\u{a0}\u{200b}", "ā".repeat(301), "ā".repeat(300)] {
      body = "\{\"seen\":{seen},\"notice\":\{\"told\":{told},\"reason\":\"{reason}\"}}"
      expect wiri.post("/_calls/examples/unpublish", body).status()
        == (if reason.char_count() == 300 { 200 } else { 400 })
    }
  })
}

test "a new income corrects its own year once, and choosing it again adds nothing" {
  play(() => {
    tab = new_band_office().1.open_tab("/examples/1?year=2027")
    tab.type("Income for example 1", "60,000")
    tab.click("Use in 2026–27 for example 1")
    expect tab.texts(css("dialog p"))
      == ["Visitors will see it straight away, with an income of $60,000 in 2026–27."]
    give_reason(tab, "A rounder figure")
    expect totals_in(2027) == ["$60,000", "$10,220.50"] and corrections_in(2026).is_empty()

    wait(5s)
    tab.click("Use in 2026–27 for example 1")
    expect tab.count(css("dialog")) == 0 and corrections_in(2027).size == 3

    tab.click("Unpublish")
    tab.type("Reason", "Under review")
    tab.click("Unpublish example")
    removal: List<Text> = ["1 March 2027", "Example 1, “Aroha”, was removed.", "Under review"]
    expect corrections_in(2026) == removal
    expect corrections_in(2027)
      == removal + ["1 March 2027", "Example 1, “Aroha”, was changed.", "A rounder figure"]
  })
}

test "no reason is asked for an income that would miss its point, and nothing is corrected" {
  play(() => {
    (address, field) = each(
      ("/examples/2?year=2027", "Income for example 2"),
      ("/examples/2/years/2027", "Income, in dollars"),
    )

    tab = four_year_office().1.open_tab(address)
    tab.type(field, "53,500")
    tab.press_in(field, "enter")
    expect tab.count(css("dialog")) == 0 and corrections_in(2027).is_empty()
    expect tab.is_visible(
      "$53,500 wouldn't make the point. In 2026–27 it takes $53,501 to $78,100."
    )
  })
}

test "a last year corrects the years that it cuts off, and those corrections outlast the example" {
  play(() => {
    tab = new_band_office().1.open_tab("/examples/1/edit")
    tab.type(last_year, "2026")
    tab.click("Save")
    expect tab.texts(css("dialog p")) == ["It will be removed from 2026–27 straight away."]
    give_reason(tab, "It no longer applies")
    expect totals_in(2027).is_empty() and corrections_in(2026).is_empty()

    tab.click("Delete")
    expect tab.is_visible("It will be removed from 2025–26 straight away.")
    tab.type("Reason", "It never did")
    tab.click("Delete example")
    kill()
    start([])
    expect corrections_in(2026)[1..] == ["Example 1, “Aroha”, was removed.", "It never did"]
    expect corrections_in(2027)[1..] == ["Example 1, “Aroha”, was removed.", "It no longer applies"]
  })
}

// ## Colleagues at work meanwhile

test "a save is refused if its year is published meanwhile, and is then made with a reason" {
  play(() => {
    (tama, wiri) = new_band_office()
    tab = wiri.open_tab("/examples/1/years/2028")
    tab.type("Band", "the fourth band")
    tab.set_network(:late_request(5s), only: "set")
    tab.click("Save for 2027–28")
    publish_draft(tama, 2028)
    wait(15s)
    expect tab.has_text(
      css("form"),
      "This now changes what visitors read in 2027–28, so it needs a reason.",
    )
    expect tab.value("Band") == "fourth" and totals_in(2028).is_empty()

    rates = tama.open_tab("/years/2028")
    rates.click("Withdraw to correct")
    tab.set_network(:ok)
    tab.click("Save for 2027–28")
    give_reason(tab, "It was left out")
    expect tab.address() == "/examples/1?year=2028" and totals_in(2028) == ["$55,000", "$8,360.50"]
    expect corrections_in(2028)[1..] == ["Example 1, “Aroha”, was added.", "It was left out"]

    wait(15s)
    rates.click("Withdraw")
    expect tama.send(Server.years.one(2028)).is_draft
  })
}

type Meanwhile = withdrawal | new_income

test "if the years or incomes change during the question, the form and the reason are both kept" {
  play(() => {
    ((tama, wiri), (sina, _)) = (new_band_office(), invited("sina", :writer))
    tab = wiri.open_tab("/examples/1/edit")
    tab.type("The situation", "She earns [income].")
    for year in ["2026–27", "2025–26"] { tab.click("Use it in {year} too") }
    tab.click("Save")
    meanwhile: Meanwhile = each(:withdrawal, :new_income)
    if meanwhile is :withdrawal {
      withdraw_year(tama, 2027)
    } else {
      set_income(sina, 1, 2027, 60_000)
    }

    wait(each(0s, 15s))
    give_reason(tab, "Spelling")
    expect tab.has_text(css("form"), "has changed since you were asked.")
      and corrections_in(2026).is_empty()
    expect tab.value("The situation") == "She earns [income]."
      and tab.is_checked("Use it in 2025–26 too")

    wait(5s)
    tab.click("Save")
    named = if meanwhile is :withdrawal {
      "of $55,000 in 2025–26."
    } else {
      "of $60,000 in 2026–27,"
    }

    expect tab.has_text(css("dialog"), named) and tab.value("Reason") == "Spelling"
    tab.click("Save correction")
    expect corrections_in(2026).size == 3
  })
}

test "corrections that race with one another and with a withdrawal are each recorded, or not made" {
  play(() => {
    ((tama, wiri), (sina, _), (kate, _)) =
      (new_band_office(), invited("sina", :writer), invited("kate", :writer))
    _ = publish_example(wiri, details_of("Hemi", :reaches, :third, 55_000))
    (year, was) = (seen_year(tama, 2027), [1, 2].map(number => version_in(wiri, number, 2027)))

    // The first two are both for Aroha.
    racers = [(wiri, 1, "wiri"), (sina, 1, "sina"), (kate, 2, "kate")]
    simulate(only: [], () => {
      replies = tasks.map_index(4, at => {
        (writer, number, _) = racers.get(at) else return tama.post_call(Server.years.withdraw(year))
        now = Version { ..was[number - 1], income: 60_000 + at }
        notice = Notice {
          told: Map.of([2027], it => (it, Effect.shown(now.income))),
          reason: "A race",
        }

        writer.post_call(Server.wordings.set(number, 2027, Edit.of(was[number - 1], now), notice))
      })

      accepted = [0, 1, 2].filter(at => replies[at].status() == 200)
      expect replies[3].status() == 200 and not (accepted.has(0) and accepted.has(1))
      made = tama.send(Server.corrections.of_year(2027)).filter(it => it.was is not none)
      expect made.map(it => it.name).sorted() == accepted.map(at => Text(racers[at].2)).sorted()
      for number in [1, 2] {
        winner = accepted.first_where(at => racers[at].1 == number)
        expect version_in(sina, number, 2027).income == (winner.map(at => 60_000 + at) else 55_000)
      }
    })
  })
}

test "a crash never parts a change from its corrections" {
  play(() => {
    (_, wiri) = new_band_office()
    unpublishing = Server.examples.unpublish(seen_example(wiri, 1), told_of(wiri, 1, false))
    _ = simulate(() => wiri.post_call(unpublishing))
    is_published = wiri.send(Server.examples.one(1)).is_published
    for year in [2026, 2027] {
      book = anonymous().send(Server.guide.for_year(year)) else panic("a year was asked for")
      expect (book.entries.size, book.corrections.size)
        == (if is_published { (1, 0) } else { (0, 1) })
    }
  })
}

test "a writer who is mending in the Review when the year is published keeps their income and reason" {
  play(() => {
    (tama, wiri) = new_band_office()
    tab = wiri.open_tab("/review")
    tab.type("Income for example 1", "40,000")
    publish_draft(tama, 2028)
    wait(15s)
    tab.click("Use in 2027–28 for example 1")
    give_reason(tab, "It was left out")
    expect tab.has_text(css("body"), "has changed") and totals_in(2028).is_empty()

    wait(5s)
    tab.click("Use in 2027–28 for example 1")
    tab.click("Save correction")
    expect tab.is_visible("Every example makes its point in 2027–28")
    expect totals_in(2028) == ["$40,000", "$5,548.00"]
    expect corrections_in(2028)[1..] == ["Example 1, “Aroha”, was added.", "It was left out"]
  })
}

test "a colleague's wording during the question isn't overwritten, and what was typed is kept" {
  play(() => {
    ((_, wiri), (sina, _)) = (new_band_office(), invited("sina", :writer))
    tab = wiri.open_tab("/examples/1/years/2027")
    tab.type("The situation", "She earns [income].")
    tab.click("Save for 2026–27")
    set_title_in(sina, 1, 2027, "Aroha Rata")
    wait(each(0s, 15s))
    give_reason(tab, "Spelling")
    wait(5s)
    expect corrections_in(2027).size == 3 and tab.value("The situation") == "She earns [income]."

    tab.click("Save for 2026–27")
    tab.click("Save correction")
    expect corrections_in(2027)[1..3] == ["Example 1, “Aroha Rata”, was changed.", "Spelling"]
    expect open_tab("/?year=2027").is_visible("She earns $55,000.")
  })
}
