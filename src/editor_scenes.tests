// Writing and editing examples, through the page.
import test_tabs { css, open_tab }
import server/scenarios { wait }
import ../share/wording { Placeholder }
import ./examples
import ./main { play }
import ./helpers/accounts { invited }
import ./helpers/example_calls { set_income }
import ./helpers/offices { open_office }
import ./helpers/screens { totals }

with scenarios, test_tabs

test "a writer writes an example, and visitors see it once it's published" {
  play(() => {
    tab = open_office().1.open_tab("/examples")
    tab.click("Write an example")
    tab.type("Title", "Hemi's overtime")
    tab.type("It shows an income that", "only just enters")
    tab.type("Band", "the fourth band")
    expect tab.texts(css(".working-range")) == ["Incomes that work in 2026–27: $70,001 to $71,000"]
    tab.type("Usual income, in dollars", "70,500")
    tab.type("The situation", "Hemi pays [ta")
    tab.press("enter")
    expect tab.value("The situation") == "Hemi pays [tax]"
    expect tab.is_visible("Hemi pays $14,185.00")
      and tab.is_visible("It misses its point in 2027–28.")

    tab.click("Save")
    expect not open_tab("/").is_visible("Hemi pays $14,185.00")
    tab.click("Publish")
    tab.type("Reason", "A new example")
    tab.click("Publish example")
    expect open_tab("/").is_visible("Hemi pays $14,185.00")
  })
}

test "an example is added once, whatever the network does, and before there are any rates" {
  play(() => {
    (wiri, _) = invited("wiri", :writer)
    tab = wiri.open_tab("/examples/new")
    tab.type("Title", "Hemi")
    tab.type("Usual income, in dollars", "60000")
    tab.set_network(each(:lost_request(1), :lost_reply(1)))
    tab.click("Save")
    wait(45s)
    expect wiri.send(Server.examples.list()).size == 1 and tab.address() == "/examples/1"
  })
}

test "mistakes are pointed out" {
  play(() => {
    tab = open_office().1.open_tab("/examples/1/edit")
    tab.type("What to notice", "Over $48,000 she pays [rate].")
    expect tab.has_text(css("form"), "$48,000 won't change with the rates.")
    expect tab.has_text(css("form"), "[rate] won't be filled in.")
    tab.type("Usual income, in dollars", "0")
    tab.click("Save")
    expect tab.is_visible("Enter whole dollars, from $1 to $1,000,000,000.")

    tab.type("Usual income, in dollars", "200000")
    tab.type("It shows an income that", "exactly fills")
    tab.type("Band", "the top band")
    tab.click("Save")
    expect tab.has_text(css("form"), "The top band has no limit, so it can't be filled.")
  })
}

test "a figure in the title is pointed out, and so is a rate that's spelled out" {
  play(() => {
    tab = open_office().1.open_tab("/examples/1/edit")
    tab.type("Title", "Earning [income], over $48,000")
    tab.type("What to notice", "She pays 30 cents in the dollar.")
    expect tab.texts(css("form .warning")) == [
      "$48,000 won't change with the rates.",
      "[income] won't be filled in.",
      "30 cents won't change with the rates.",
    ]
  })
}

test "in every field of the wording, what won't follow the rates is pointed out" {
  play(() => {
    tab = open_office().1.open_tab("/examples/1/edit")
    fields = ["Title", "The situation", "What to notice"]
    expect tab.count(css("form :is(textarea, input:not([inputmode], [type=checkbox]))"))
      == fields.size
    field = fields[each(0..fields.size)]
    for typed in Placeholder.all.map(it => it.tag) + ["[incme]", "$61,234", "12.34%"] {
      tab.type(field, "It's {typed} now.")
      is_printed_as_typed = tab.has_text(css(".example"), typed)
      expect tab.has_text(css("form"), "{typed} won't") == is_printed_as_typed
    }
  })
}

test "the preview uses a year's own income where it has one" {
  play(() => {
    (_, wiri) = open_office()
    set_income(wiri, 1, 2028, 60_000)
    tab = wiri.open_tab("/examples/1")
    tab.click("Edit")
    tab.type("Tax year", "2026–27")
    expect totals(tab) == ["$50,000", "$8,020.00"]
    tab.type("Tax year", "2027–28 (draft)")
    expect totals(tab) == ["$60,000", "$10,220.50"]
    expect tab.is_visible("It makes its point in every year.")
  })
}

test "of two writers who edit at once, the second is shown the first's change" {
  play(() => {
    (_, wiri) = open_office()
    first = wiri.open_tab("/examples/1/edit")
    second = invited("sina", :writer).0.open_tab("/examples/1/edit")
    first.type("Title", "Aroha's promotion")
    second.type("Title", "Aroha's new job")
    first.click("Save")
    second.click("Save")
    expect second.has_text(
      css("form"),
      "This changed to “Aroha's promotion” while you were editing",
    )
    expect wiri.send(Server.examples.list())[0].title == "Aroha's promotion"
  })
}

test "technical staff who open the editor are told at once that it's for writers" {
  play(() => {
    tab = open_office().0.open_tab(each("/examples/new", "/examples/1/edit"))
    expect tab.is_visible("Only writers can change examples.")
  })
}

test "one Enter after a whole placeholder begins a new line" {
  play(() => {
    tab = open_office().1.open_tab("/examples/1/edit")
    tab.type("The situation", "She earns [income]")
    tab.press("enter")
    expect tab.value("The situation") == "She earns [income]\n"
  })
}

test "however much of a placeholder is typed, Enter completes it or begins a new line" {
  set_time_limit(2m)
  play(() => {
    tab = open_office().1.open_tab("/examples/1/edit")
    field = each("The situation", "What to notice")
    tags = Placeholder.all.map(it => Text(it.tag))
    tag = tags[each(0..tags.size)]
    for size in 1..=tag.size {
      typed = tag[..size]
      tab.type(field, "It's {typed}")
      tab.press("enter")

      // The list follows one word, so it's gone after a space.
      if typed == tag or typed.has(' ') {
        expect tab.value(field) == "It's {typed}\n"
        continue
      }

      completed = tags.first_where(it => it.starts_with(typed)) else panic("its own tag does")
      expect tab.value(field) == "It's {completed}"
      tab.press("enter")
      expect tab.value(field) == "It's {completed}\n"
    }
  })
}
