import test_tabs { open_tab }
import server/scenarios { anonymous, checkpoint, wait }
import ./helpers/users { invited, sign_in_by_form }
import ./main { play }

test "signing in takes the right password, which its owner can change" with scenarios, test_tabs {
  play(() => {
    (_, tab) = (invited("ann"), open_tab("/"))
    sign_in_by_form(tab, "ann", "a-wrong-one")
    expect tab.is_visible("Those details don't match an account.")
    sign_in_by_form(tab, "ann", "a-password")
    tab.visit("/account")
    tab.type("Current password", "a-password")
    tab.type("New password", "another-password")
    tab.click("Change password")
    expect tab.is_visible("Your password has been changed.")
  })
}

test "a stranger can't join without an invitation" with scenarios, test_tabs {
  play(() => {
    since = checkpoint()
    details = `"name": "Mal", "email": "mal@example.com", "password": "a-password"`
    for code in ["", `, "code": ""`, `, "code": "123456"`] {
      reply = anonymous().post("/_calls/account/join", "\{{details}{code}}")
      expect (reply.status(), reply.text_at("message")) == (403, "You need an invitation to join.")
    }

    wait(1m)
    expect since.outgoing_calls("MAIL").is_empty()
    expect anonymous().send(Server.account.sign_in("mal@example.com", "a-password")) fails _
    expect not open_tab("/").is_visible("Create an account")
  })
}

test "whichever screen a visitor opens, they're told to ask an admin" with scenarios, test_tabs {
  play(() => {
    tab = open_tab(
      each(
        "/",
        "/review",
        "/calendar",
        "/customer",
        "/people",
        "/account",
        "/propose",
        "/experiments/1",
        "/experiments/1/edit",
      )
    )
    expect tab.is_visible("New here? Ask an admin to invite you.")
  })
}
