// What becomes of work that hasn't been saved yet.
import test_tabs { BrowserTab, css }
import server/scenarios { wait }
import ./main { play }
import ./helpers/example_calls { delete_example }
import ./helpers/offices { open_office }

with scenarios, test_tabs

test "a half-written example is still there after a reload" {
  play(() => {
    tab = open_office().1.open_tab(each("/examples/new", "/examples/1/edit"))
    tab.type("Band", "the fourth band")
    tab.type("The situation", "Tāne shears sheep.")
    wait(5s)
    tab.reload()
    expect tab.value("The situation") == "Tāne shears sheep." and tab.value("Band") == "fourth"
  })
}

test "looking at an example that the bands break doesn't throw the bands away" {
  play(() => {
    tab = open_office().0.open_tab("/years/2028")
    tab.click("Remove band 4")
    tab.click("Aroha's pay rise")
    expect tab.browser_messages() == ["Leave without saving?"] and tab.address() == "/years/2028"
  })
}

// A field of each form that holds the office's work.
table Form    | address: Str             | field: Str             | is_for_rates: Bool {
  new_year    | "/years/new"             | "Limit of band 2"      | true
  draft       | "/years/2028"            | "Limit of band 2"      | true
  new_example | "/examples/new"          | "The situation"        | false
  example     | "/examples/1/edit"       | "The situation"        | false
  income      | "/examples/1?year=2028"  | "Income for example 1" | false
  wording     | "/examples/1/years/2028" | "The situation"        | false
  review      | "/review?year=2028"      | "Income for example 1" | false
}

type Exit = reload | link | back

test "whoever leaves a form is asked first, or finds their work there when they return" {
  set_time_limit(2m)
  play(() => {
    ((tama, wiri), form) = (open_office(), Form.all[each(0..Form.all.size)])
    tab = (if form.is_for_rates { tama } else { wiri }).open_tab("/")
    tab.visit(form.address)
    tab.type(form.field, "61234")
    wait(5s)
    match Exit.all[each(0..Exit.all.size)] {
      :reload => tab.reload()
      :link => tab.click("Calculator")
      :back => tab.back()
    }

    if tab.browser_messages().any(message => message.starts_with("Leave")) { return }
    tab.visit(form.address)
    expect tab.value(form.field) == "61234"
  })
}

test "nobody is asked about a form that's untouched or saved" {
  play(() => {
    ((tama, wiri), form) = (open_office(), Form.all[each(0..Form.all.size)])
    tab = (if form.is_for_rates { tama } else { wiri }).open_tab(form.address)
    if each(true, false) {
      if form is :new_example {
        tab.type("Title", "Hemi")
        tab.type("Usual income, in dollars", "60000")
      }

      if form is :wording { tab.type("Income, in dollars", "60000") }
      tab.type(form.field, "61234")
      tab.click(css("form button.primary"))
    }

    tab.click("Calculator")
    expect tab.address() == "/calculator" and tab.browser_messages().is_empty()
    expect not is_on_device(tab, "61234")
  })
}

fn is_on_device(tab: BrowserTab, text: Str) -> Bool {
  test_tabs.TabStorageArea.all.any(area => {
    tab.stored_keys(area).any(key => (tab.stored(area, key) else "").contains(text))
  })
}

test "an unsaved example is erased from the device by Cancel, and by signing out" {
  play(() => {
    tab = open_office().1.open_tab(each("/examples/new", "/examples/1/edit"))
    tab.set_allowed(:dialogs, true)
    tab.type("The situation", "Hemi shears sheep.")
    wait(5s)
    expect is_on_device(tab, "shears")
    if each(true, false) {
      tab.click("Cancel")
    } else {
      tab.click("Your account")
      tab.click("Sign out")
    }

    wait(5s)
    expect not is_on_device(tab, "shears")
  })
}

test "a writer can still read their words if the example is deleted under them" {
  play(() => {
    (_, wiri) = open_office()
    tab = wiri.open_tab("/examples/1/edit")
    tab.type("The situation", "Hemi shears sheep.")
    delete_example(wiri, 1)
    wait(15s)
    expect tab.count(css("form")) == 0 and tab.is_visible("Hemi shears sheep.")
  })
}
