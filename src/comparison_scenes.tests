// The line that compares a working with the year before. The taxes here were worked out by hand.
import tasks
import test_tabs { BrowserTab, css, open_tab }
import server/scenarios { anonymous, kill, start, wait }
import ../share/bands { blended_scale, dearer_scale, new_scale }
import ./corrections
import ./guide
import ./incomes
import ./main { play }
import ./years
import ./helpers/accounts { invited }
import ./helpers/example_calls { notice_of, seen_placement }
import ./helpers/offices { four_year_office }
import ./helpers/screens { corrections_in, give_reason, printed }
import ./helpers/year_calls {
  change_of, delete_year, draft_year, publish_draft, publish_year, seen_year, withdraw_year,
}

with scenarios, test_tabs

// Each total, and then any line that's straight under it.
fn totals_and_lines(tab: BrowserTab) -> List<Text> {
  tab.texts(css("tfoot .tax, .working + .comparison p"))
}

const income_field = "Taxable income for the year"

const priyas_cut =
  "At 2024–25 rates, the tax on this income would be $51,572.51. In 2025–26 it's $345.01 less."

const arohas_cut =
  "At 2024–25 rates, the tax on this income would be $8,985.32. In 2025–26 it's $264.82 less."

const arohas_rise =
  "At 2026–27 rates, the tax on this income would be $8,720.50. In 2027–28 it's $15.00 more."

test "each example is compared with the year before, even if it wasn't in that year" {
  play(() => {
    _ = four_year_office()
    expect totals_and_lines(open_tab("/?year=2026"))
      == ["$51,227.50", priyas_cut, "$8,720.50", arohas_cut]
  })
}

test "a year prints with its lines, the same for a writer as for a visitor" {
  play(() => {
    (_, wiri) = four_year_office()
    sheet = printed(anonymous(), "/?year=2026").screen()
    expect sheet.contains(priyas_cut) and sheet.contains(arohas_cut)
    expect sheet == printed(wiri, "/?year=2026").screen()
  })
}

test "a year with the same rates says so, and the first year has no line" {
  play(() => {
    _ = four_year_office()
    same = "At 2025–26 rates, the tax on this income would be the same."
    tab = open_tab("/?year=2027")
    expect totals_and_lines(tab) == ["$51,227.50", same, "$8,720.50", same]
    tab.type("Tax year", "2024–25")
    expect totals_and_lines(tab) == ["$51,572.51"]
    expect totals_and_lines(open_tab("/calculator?year=2025")) == ["$11,985.32"]
  })
}

test "a draft has the line in its guide, on an example's page and in both editors" {
  play(() => {
    (_, wiri) = four_year_office()
    tab = wiri.open_tab("/?year=2028")
    expect totals_and_lines(tab)[2..] == ["$8,735.50", arohas_rise]
    tab.visit("/examples/2?year=2028")
    expect totals_and_lines(tab) == ["$8,735.50", arohas_rise]

    (address, field) = each(
      ("/examples/2/years/2028", "Income, in dollars"),
      ("/examples/2/edit", "Usual income, in dollars"),
    )

    tab.visit(address)
    tab.type(field, "60,000")
    expect totals_and_lines(tab) == [
      "$10,285.50",
      "At 2026–27 rates, the tax on this income would be $10,220.50. In 2027–28 it's $65.00 more.",
    ]
  })
}

test "an example's page and its previews follow the year that's chosen" {
  play(() => {
    tab = four_year_office().1.open_tab("/examples/2?year=2026")
    expect totals_and_lines(tab) == ["$8,720.50", arohas_cut]
    tab.click(css(".years a:last-child"))
    expect totals_and_lines(tab) == ["$8,985.32"]

    tab.visit("/examples/2/edit")
    tab.type("Tax year", "2025–26")
    expect totals_and_lines(tab) == ["$8,720.50", arohas_cut]
    tab.visit("/examples/new")
    tab.type("Usual income, in dollars", "185,000")
    tab.type("Tax year", "2025–26")
    expect totals_and_lines(tab) == ["$51,227.50", priyas_cut]
  })
}

test "the calculator compares an income without sending it anywhere" {
  play(() => {
    _ = four_year_office()
    tab = open_tab("/calculator?year=2026")
    received = tab.received_text()
    tab.set_network(:offline, optional: true)
    for (income, total, ending) in [
      ("14,000", "$1,470.00", "the same."),
      ("14,001", "$1,470.11", "$1,470.13. In 2025–26 it's $0.02 less."),
      ("50,005", "$7,658.88", "$7,779.00. In 2025–26 it's $120.12 less."),
      ("1,000,000,000", "$389,979,077.50", "$389,979,422.51. In 2025–26 it's $345.01 less."),
    ] {
      tab.type(income_field, income)
      expect totals_and_lines(tab)
        == [total, "At 2024–25 rates, the tax on this income would be {ending}"]
    }

    expect tab.received_text() == received and tab.address() == "/calculator?year=2026"
  })
}

test "on a phone, all of the line for the greatest income is on the screen" {
  play(() => {
    _ = four_year_office()
    tab = open_tab("/calculator?year=2026")
    tab.resize(390, 800)
    tab.type(income_field, "1,000,000,000")
    line = css(".comparison p")
    (box, total) = (tab.bounding_box(line), tab.bounding_box(css("tfoot")))
    expect box.x >= 0 and box.x + box.width <= 390 and not tab.overflows_horizontally(line)
    expect 0 <= box.y - (total.y + total.height) <= 20
    for at in 1..=3 {
      expect not tab.overflows_horizontally(css(".stats > :nth-child({at})"))
    }

    expect not tab.overflows_horizontally(css("main"))
  })
}

test "a corrected income has its own line, and the next year reads as it did" {
  play(() => {
    tab = four_year_office().1.open_tab("/examples/2?year=2026")
    next_year = open_tab("/?year=2027").screen()
    tab.type("Income for example 2", "60,000")
    tab.click("Use in 2025–26 for example 2")
    give_reason(tab, "A rounder figure")
    expect totals_and_lines(open_tab("/?year=2026"))[2..] == [
      "$10,220.50",
      "At 2024–25 rates, the tax on this income would be $10,485.32. In 2025–26 it's $264.82 less.",
    ]
    expect corrections_in(2026)
      == ["1 March 2027", "Example 2, “Aroha”, was changed.", "A rounder figure"]
    expect open_tab("/?year=2027").screen() == next_year and corrections_in(2027).is_empty()
  })
}

// Every screen on which a writer sees Aroha's working for this year.
fn screens_for(year: Int) -> List<Text> {
  [
    "/?year={year}",
    "/calculator?year={year}",
    "/examples/2?year={year}",
    "/examples/2/years/{year}",
  ]
}

test "no older year stands in for one that was never entered" {
  play(() => {
    (tama, wiri) = four_year_office()
    draft_year(tama, 2030, new_scale())
    for address in screens_for(2030) {
      tab = wiri.open_tab(address)
      expect tab.count(css("tfoot")) > 0 and tab.count(css(".comparison")) == 0
    }
  })
}

// ## When the year before is a draft

const arohas_fall =
  "At 2027–28 rates, the tax on this income would be $8,735.50. In 2028–29 it's $15.00 less."

const draft_note = "2027–28 is a draft, so only staff can see this comparison."

test "staff get a line from a draft's rates, with a note that says so" {
  play(() => {
    (tama, wiri) = four_year_office()
    if each(true, false) {
      publish_year(tama, 2029, new_scale())
    } else {
      draft_year(tama, 2029, new_scale())
    }

    for address in screens_for(2029) {
      tab = wiri.open_tab(address)
      if address.starts_with("/calculator") { tab.type(income_field, "55,000") }
      expect tab.is_visible(arohas_fall) and tab.is_visible(draft_note)
    }

    for address in screens_for(2028) {
      expect wiri.open_tab(address).count(css(".comparison small")) == 0
    }
  })
}

test "visitors and readers get no line from a draft's rates, and aren't sent them" {
  play(() => {
    publish_year(four_year_office().0, 2029, new_scale())
    outsider = if each(true, false) { anonymous() } else { invited("rua").0 }
    expect totals_and_lines(outsider.open_tab("/?year=2029")) == ["$51,227.50", "$8,720.50"]
    expect totals_and_lines(outsider.open_tab("/calculator?year=2029")) == ["$11,720.50"]
    book = outsider.send(Server.guide.for_year(2029)) else panic("a year was asked for")
    expect book.year_before is none
  })
}

test "a line from a draft's rates is printed in a draft, and not in a published year" {
  play(() => {
    (tama, wiri) = four_year_office()
    draft_year(tama, 2029, new_scale())
    sheet = printed(wiri, "/?year=2029").screen()
    expect sheet.contains(arohas_fall) and sheet.contains(draft_note)

    publish_draft(tama, 2029)
    for address in ["/?year=2029", "/calculator?year=2029"] {
      expect printed(wiri, address).screen() == printed(anonymous(), address).screen()
    }
  })
}

// ## When the line comes or goes in a published year

fn added(label: Str) -> List<Text> {
  ["1 March 2027", "The comparison with {label} was added.", "That year's rates were published."]
}

fn removed(label: Str) -> List<Text> {
  ["1 March 2027", "The comparison with {label} was removed.", "That year's rates were withdrawn."]
}

test "withdrawing a year and reissuing it are corrections in the next, whose workings stay" {
  play(() => {
    (tama, _) = four_year_office()
    withdraw_year(tama, 2025)
    _ = tama.send(Server.years.save(2025, change_of(blended_scale(), dearer_scale())))
    expect totals_and_lines(open_tab("/?year=2026")) == ["$51,227.50", "$8,720.50"]
    expect corrections_in(2026) == removed("2024–25")

    publish_draft(tama, 2025)
    kill()
    start([])
    expect totals_and_lines(open_tab("/?year=2026")) == [
      "$51,227.50",
      "At 2024–25 rates, the tax on this income would be $51,473.50. In 2025–26 it's $246.00 less.",
      "$8,720.50",
      "At 2024–25 rates, the tax on this income would be $8,735.50. In 2025–26 it's $15.00 less.",
    ]
    expect corrections_in(2026) == added("2024–25") + removed("2024–25")
    expect corrections_in(2027).is_empty()

    rates = tama.open_tab("/years/2026")
    expect rates.texts(css(".corrections p")) == corrections_in(2026)
    expect rates.texts(css(".corrections .maker")) == ["Made by tama", "Made by tama"]
  })
}

test "a year that's published late corrects the next, even one with only a calculator" {
  play(() => {
    (tama, _) = invited("tama", :technical)
    publish_year(tama, 2026, new_scale())
    draft_year(tama, 2025, blended_scale())
    expect corrections_in(2026).is_empty()
    publish_draft(tama, 2025)
    expect corrections_in(2026) == added("2024–25") and corrections_in(2025).is_empty()
    expect open_tab("/calculator?year=2026").has_text(css(".comparison"), "$264.82 less.")
  })
}

test "a draft's line follows the year before with no correction, and goes if that's deleted" {
  play(() => {
    (tama, wiri) = four_year_office()
    tab = wiri.open_tab("/examples/2?year=2028")
    withdraw_year(tama, 2027)
    _ = tama.send(Server.years.save(2027, change_of(new_scale(), dearer_scale())))
    wait(15s)
    expect totals_and_lines(tab)
      == ["$8,735.50", "At 2026–27 rates, the tax on this income would be the same."]

    delete_year(tama, 2027)
    wait(15s)
    expect totals_and_lines(tab) == ["$8,735.50"]
    publish_draft(tama, 2028)
    expect corrections_in(2028).is_empty()
  })
}

test "withdrawing the year before stops nobody who is at work on this one" {
  play(() => {
    (tama, wiri) = four_year_office()
    (year, placement) = (seen_year(tama, 2026), seen_placement(wiri, 2, 2026))
    notice = notice_of(wiri, 2, it => { it.special_incomes[2026] = 60_000 })
    withdraw_year(tama, 2025)
    wiri.send(Server.incomes.set(placement, 60_000, notice))
    tama.send(Server.years.withdraw(year))
  })
}

test "a withdrawal and a writer's correction that race are both recorded in the same year" {
  play(() => {
    (tama, wiri) = four_year_office()
    (year, placement) = (seen_year(tama, 2025), seen_placement(wiri, 2, 2026))
    notice = notice_of(wiri, 2, it => { it.special_incomes[2026] = 60_000 })
    simulate(only: [], () => {
      replies = tasks.map_index(2, at => {
        if at == 0 { return tama.post_call(Server.years.withdraw(year)) }
        wiri.post_call(Server.incomes.set(placement, 60_000, notice))
      })

      expect replies.all(reply => reply.status() == 200)
      expect tama.send(Server.corrections.of_year(2026)).map(it => it.name).sorted()
        == ["tama", "wiri"]
    })
  })
}

test "a crash never parts a withdrawal from the next year's correction" {
  play(() => {
    (tama, _) = four_year_office()
    withdrawal = Server.years.withdraw(seen_year(tama, 2025))
    _ = simulate(() => tama.post_call(withdrawal))
    book = anonymous().send(Server.guide.for_year(2026)) else panic("a year was asked for")
    expect book.corrections.size == (if book.year_before is none { 1 } else { 0 })
  })
}
