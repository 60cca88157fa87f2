// An unsaved example waits on the device for its writer, until they sign out there.
import test_tabs { BrowserTab, open_tab }
import server/scenarios { anonymous, checkpoint, wait }
import ./account
import ./main { play }
import ./people
import ./reset
import ./roles { Role }
import ./helpers/accounts { id_of, invited, mailed_code, sign_in_by_form, signed_in }
import ./helpers/offices { four_year_office }

with scenarios, test_tabs

const typed = "Hemi shears sheep."
const reminder = "You typed this earlier, and it hasn't been saved."

// All of these tabs are in one browser.
fn signed_in_at(address: Str, name: Str, password: Str = "a-password") -> BrowserTab {
  tab = open_tab("/sign-in")
  sign_in_by_form(tab, name, password)
  tab.visit(address)
  tab
}

fn half_written(address: Str) -> BrowserTab {
  tab = signed_in_at(address, "wiri")
  tab.type("The situation", typed)
  tab
}

fn is_waiting(tab: BrowserTab) -> Bool {
  tab.value("The situation") == typed and tab.screen().contains(reminder)
}

fn change_password() {
  signed_in("wiri").send(Server.account.change_password("a-password", "another-password"))
}

test "a new example is waiting after its writer changes their password in another browser" {
  play(() => {
    _ = four_year_office()
    half_written("/examples/new").close()
    change_password()
    expect is_waiting(signed_in_at("/examples/new", "wiri", "another-password"))
  })
}

test "an unsaved edit is waiting after a session runs out" {
  play(() => {
    _ = four_year_office()
    half_written("/examples/2/edit").close()
    wait(31 * 24h)
    expect is_waiting(signed_in_at("/examples/2/edit", "wiri"))
  })
}

test "a second writer who signs in on that browser isn't shown the first one's text" {
  play(() => {
    _ = (four_year_office(), invited("sina", :writer))
    half_written(each("/examples/new", "/examples/2/edit")).close()
    change_password()
    tab = signed_in_at("/examples/new", "sina")
    expect tab.value("The situation") == ""
    for address in ["/examples/new", "/examples/2/edit", "/examples", "/", "/no-such-screen"] {
      tab.visit(address)
      expect not tab.screen().contains("shears")
    }
  })
}

table Ending | password: Str {
  runs_out   | "a-password"
  changed    | "another-password"
  reset      | "another-password"
  disabled   | "a-password"
}

fn end_session(ending: Ending) {
  match ending {
    :runs_out => wait(31 * 24h)
    :changed => change_password()
    :reset => {
      since = checkpoint()
      anonymous().send(Server.reset.send_link("wiri@example.com"))
      anonymous().send(Server.reset.set_password(mailed_code("wiri", since), ending.password))
    }
    :disabled => {
      admin = signed_in("admin")
      for is_disabled in [true, false] {
        admin.send(Server.people.set_disabled(id_of(admin, "wiri"), is_disabled))
      }
    }
  }
}

// What becomes of the tab that has the form.
type Fate = closed | reloaded | goes_on_as_visitor | forgot_password

test "however a session ends, the text waits for its writer, and a visitor isn't shown it" {
  set_time_limit(3m)
  play(() => {
    _ = four_year_office()
    ending = Ending.all[each(0..Ending.all.size)]

    // A month of an open tab's calls would take minutes to simulate.
    fate: Fate = if ending is :runs_out { :closed } else { Fate.all[each(0..Fate.all.size)] }
    address = each("/examples/new", "/examples/2/edit")
    tab = half_written(address)
    tab.set_allowed(:dialogs, true)

    if fate is :closed { tab.close() }
    end_session(ending)
    if fate is not :closed {
      expect test_tabs.becomes_true(1m, () => tab.is_visible("Your session has ended."))
      match fate {
        :goes_on_as_visitor => tab.click("Continue as a visitor")
        :forgot_password => tab.click("Forgot your password?")
        else => tab.reload()
      }

      expect not tab.screen().contains("shears")
      tab.close()
    }

    for place in [address, "/"] {
      visitor = open_tab(place)
      expect not visitor.screen().contains("shears")
      visitor.close()
    }

    expect is_waiting(signed_in_at(address, "wiri", ending.password))
  })
}

fn fill_in_and_save(tab: BrowserTab) {
  tab.type("Title", "Hemi")
  tab.type("Usual income, in dollars", "60000")
  tab.click("Save")
}

fn set_role(role: Role) {
  admin = signed_in("admin")
  admin.send(Server.people.set_role(id_of(admin, "wiri"), role))
}

type SignOut =
  | at_once
  | from_another_screen
  | beside_the_form
  | after_closing_it
  | after_a_session_ended
  | offline
  | while_saving
  | while_saving_and_then_closing
  | while_another_tab_saves
  | before_a_save_is_refused
  | with_two_copies

test "however a writer signs out, the form has none of their text when they sign in again" {
  set_time_limit(3m)
  play(() => {
    _ = four_year_office()
    (address, how) =
      (each("/examples/new", "/examples/2/edit"), SignOut.all[each(0..SignOut.all.size)])
    var tab = half_written(address)
    tab.set_allowed(:dialogs, true)
    match how {
      :at_once => {}
      :from_another_screen => tab.click("Calculator")
      :beside_the_form => tab = open_tab("/")
      :after_closing_it => {
        tab.close()
        tab = open_tab("/")
      }
      :after_a_session_ended => {
        tab.close()
        end_session(:disabled)
        tab = signed_in_at("/", "wiri")
      }
      :offline => tab.set_network(:offline)
      :while_saving | :while_saving_and_then_closing | :while_another_tab_saves => {
        other = if how is :while_another_tab_saves { open_tab("/") } else { tab }
        tab.set_network(:offline)
        fill_in_and_save(tab)
        tab = other
      }
      :before_a_save_is_refused => {
        tab.set_network(:late_request(5s))
        fill_in_and_save(tab)
        set_role(:reader)
      }
      :with_two_copies => {
        tab = open_tab(address)
        tab.type("What to notice", typed)
      }
    }

    tab.set_allowed(:dialogs, true)
    tab.click("Your account")
    tab.click("Sign out")
    if how is :while_saving_and_then_closing { tab.close() }
    wait(45s)
    test_tabs.open_blank_tab().set_network(:ok)
    wait(45s)
    set_role(:writer)
    shown = signed_in_at(address, "wiri").screen()
    expect shown.contains("The situation") and not shown.contains("shears")
    expect not shown.contains("You typed")
  })
}
