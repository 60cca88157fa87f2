// An unsaved example waits on the device for its writer, until they sign out there.
import test_tabs { BrowserTab, open_tab }
import server/scenarios { wait }
import ./account { sign_in_by_form, signed_in }
import ./comparison_scenes { four_year_office }
import ./main { play }
import ./people { invited }

with scenarios, test_tabs

const typed = "Hemi shears sheep."
const reminder = "You typed this earlier, and it hasn't been saved."

// All of these tabs are in one browser.
fn signed_in_at(address: Str, name: Str, password: Str = "a-password") -> BrowserTab {
  tab = open_tab("/sign-in")
  sign_in_by_form(tab, name, password)
  tab.visit(address)
  tab
}

fn half_written(address: Str) -> BrowserTab {
  tab = signed_in_at(address, "wiri")
  tab.type("The situation", typed)
  tab
}

fn is_waiting(tab: BrowserTab) -> Bool {
  tab.value("The situation") == typed and tab.screen().contains(reminder)
}

fn change_password() {
  signed_in("wiri").send(Server.account.change_password("a-password", "another-password"))
}

test "a new example is waiting after its writer changes their password in another browser" {
  play(() => {
    _ = four_year_office()
    half_written("/examples/new").close()
    change_password()
    expect is_waiting(signed_in_at("/examples/new", "wiri", "another-password"))
  })
}

test "an unsaved edit is waiting after a session runs out" {
  play(() => {
    _ = four_year_office()
    half_written("/examples/2/edit").close()
    wait(31 * 24h)
    expect is_waiting(signed_in_at("/examples/2/edit", "wiri"))
  })
}

test "a second writer who signs in on that browser isn't shown the first one's text" {
  play(() => {
    _ = (four_year_office(), invited("sina", :writer))
    half_written(each("/examples/new", "/examples/2/edit")).close()
    change_password()
    tab = signed_in_at("/examples/new", "sina")
    expect tab.value("The situation") == ""
    for address in ["/examples/new", "/examples/2/edit", "/examples", "/", "/no-such-screen"] {
      tab.visit(address)
      expect not tab.screen().contains("shears")
    }
  })
}
