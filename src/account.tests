// Scenes get their users from `joined` and `signed_in`, and from people.tests.
import test_tabs { BrowserTab, css, open_tab }
import server/scenarios {
  Checkpoint, Reply, TestClient, anonymous, as_user, becomes_true, checkpoint, last_as_reply, wait,
}
import ./main { play }
import ./people { invited }
import ./requests { fill_in }
import ./reset
import ./temple { open_temple }

// `Server.FILE.NAME(…)` makes the call that the page would. A client's `send` sends it and returns
// the result, or fails as it would on the page. `post_call` returns the whole reply.
pub fn joined(name: Str) -> TestClient { invited(name).0 }

fn post_join(name: Str, code: Text?) -> Reply {
  anonymous().post_call(Server.account.join(name, "{name}@example.com", "a-password", code))
}

// Returns the code in the newest mail to them, which starts with a link that ends in it.
pub fn mailed_code(name: Str, since: Checkpoint) -> Text {
  to_them: Text = "MAIL {name.lower_ascii()}@example.com"
  expect becomes_true(20s, () => not since.outgoing_calls(to_them).is_empty())
  line = copy last_as_reply(since.outgoing_calls(to_them)).body.lines()[0]
  Text(line.cut('#').1 else panic("no link"))
}

// The settings in `play` add an admin, who is `signed_in("admin")`.
pub fn signed_in(name: Str) -> TestClient {
  signing_in = Server.account.sign_in("{name}@example.com", "a-password")
  as_user(name).with_login(anonymous().post_call(signing_in))
}

pub fn sign_in_by_form(tab: BrowserTab, name: Str, password: Str) {
  tab.type("Email", "{name}@example.com")
  tab.type("Password", password)
  tab.click("Sign in")
}

test "signing in takes the right password, which its owner can change" with scenarios, test_tabs {
  play(() => {
    (_, tab) = (joined("ann"), open_tab("/"))
    sign_in_by_form(tab, "ann", "a-wrong-one")
    expect tab.is_visible("Those details don't match an account.")
    sign_in_by_form(tab, "ann", "a-password")
    tab.visit("/account")
    tab.type("Current password", "a-password")
    tab.type("New password", "another-password")
    tab.click("Change password")
    expect tab.is_visible("Your password has been changed.")
  })
}

test "a stranger's attempt to join is refused, and makes no mail or account" with scenarios {
  play(() => {
    since = checkpoint()
    reply = post_join("ann", each(none, some("123456")))
    expect reply.status() == 403 and reply.contains("You need an invitation")
    anonymous().send(Server.reset.send_link("ann@example.com"))
    wait(1h)
    expect since.outgoing_calls("MAIL").is_empty()
    expect anonymous().send(Server.account.sign_in("ann@example.com", "a-password")) fails _
    expect signed_in("admin").send(Server.people.list()).map(it => it.name) == ["Temple office"]
  })
}

test "a new family is told to ask the office, and gets in by its invitation"
    with scenarios, test_tabs {
  play(() => {
    (temple, tab, since) = (open_temple(), open_tab("/"), checkpoint())
    expect tab.texts(css("main :is(button, a)")) == ["Sign in", "Forgot your password?"]
    expect tab.is_visible("If your family is new here, please ask the temple office to invite you.")
    expect post_join("mistry", none).status() == 403

    temple.office.send(Server.people.invite("mistry", "mistry@example.com", :family))
    tab.visit("/reset#{mailed_code("mistry", since)}")
    tab.type("Password", "a-password")
    tab.click("Set password")
    tab.click("Sign in with it")
    sign_in_by_form(tab, "mistry", "a-password")
    tab.click("Ask for a prayer")
    fill_in(tab, "Dinshaw")
    tab.click("Add to the diary")
    expect tab.texts(css("h1")) == ["Satum for Dinshaw"]
  })
}
