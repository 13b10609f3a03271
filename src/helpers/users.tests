// The people in a scene. Each is called by the first part of their address, as "ann" is for
// ann@example.com, and they all have one password.
import test_tabs { BrowserTab }
import server/scenarios {
  Checkpoint, TestClient, anonymous, as_user, becomes_true, checkpoint, last_as_reply,
}
import ../account
import ../people
import ../reset
import ../roles { Role }

// Has the admin invite someone, who chooses a password and signs in.
pub fn invited(name: Str, role: Role = :member, full_name: Str? = none) -> TestClient {
  (admin, since) = (signed_in("admin"), checkpoint())
  admin.send(Server.people.invite(full_name else name, "{name}@example.com", role))
  anonymous().send(Server.reset.set_password(mailed_code(name, since), "a-password"))
  signed_in(name)
}

// The settings in `play` add an admin, who is `signed_in("admin")`.
pub fn signed_in(name: Str) -> TestClient {
  signing_in = Server.account.sign_in("{name}@example.com", "a-password")
  as_user(name).with_login(anonymous().post_call(signing_in))
}

pub fn sign_in_by_form(tab: BrowserTab, name: Str, password: Str) {
  tab.type("Email", "{name}@example.com")
  tab.type("Password", password)
  tab.click("Sign in")
}

// Returns the id of someone's account, as an analyst or an admin can look it up.
pub fn id_of(staff: TestClient, name: Str) -> Text {
  everyone = staff.send(Server.people.list())
  copy (everyone.first_where(it => it.email == "{name}@example.com") else panic("not listed")).id
}

// Returns the code in the newest mail to them, which starts with a link that ends in it.
pub fn mailed_code(name: Str, since: Checkpoint) -> Text {
  to_them: Text = "MAIL {name.lower_ascii()}@example.com"
  expect becomes_true(20s, () => not since.outgoing_calls(to_them).is_empty())
  link = copy last_as_reply(since.outgoing_calls(to_them)).body.lines()[0]
  Text(link.cut('#').1 else panic("the link has no code"))
}
