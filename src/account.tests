import test_tabs { css, open_tab }
import server/scenarios { anonymous }
import ./main { play }
import ./helpers/accounts { invited, sign_in_by_form }

test "signing in takes the right password, which its owner can change" with scenarios, test_tabs {
  play(() => {
    (_, tab) = (invited("ann"), open_tab("/sign-in"))
    sign_in_by_form(tab, "ann", "a-wrong-one")
    expect tab.is_visible("Those details don't match an account.")
    sign_in_by_form(tab, "ann", "a-password")
    tab.visit("/account")
    tab.type("Current password", "a-password")
    tab.type("New password", "another-password")
    tab.click("Change password")
    expect tab.is_visible("Your password has been changed.")
  })
}

test "the sign-in form has no way to join" with scenarios, test_tabs {
  play(() => {
    expect open_tab("/sign-in").texts(css("main :is(button, a)"))
      == ["Sign in", "Forgot your password?"]
  })
}

test "a stranger who asks to join is refused, and can't then sign in" with scenarios {
  play(() => {
    for body in [
      `{"name":"bo","email":"bo@example.com","password":"a-password"}`,
      `{"name":"bo","email":"bo@example.com","password":"a-password","code":""}`,
    ] {
      reply = anonymous().post("/_calls/account/join", body)
      expect reply.status() == 403 and reply.contains("You need an invitation to join.")
    }

    expect anonymous().send(Server.account.sign_in("bo@example.com", "a-password")) fails _
  })
}
