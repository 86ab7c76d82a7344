import test_tabs { css, open_tab }
import server/scenarios { Reply, anonymous, checkpoint, wait }
import ./main { play }
import ./people
import ./reset
import ./temple { fill_in, joined, mailed_code, open_temple, sign_in_by_form, signed_in }

fn post_join(name: Str, code: Text?) -> Reply {
  anonymous().post_call(Server.account.join(name, "{name}@example.com", "a-password", code))
}

test "signing in takes the right password, which its owner can change" with scenarios, test_tabs {
  play(() => {
    (_, tab) = (joined("ann"), open_tab("/"))
    sign_in_by_form(tab, "ann", "a-wrong-one")
    expect tab.is_visible("Those details don't match an account.")
    sign_in_by_form(tab, "ann", "a-password")
    tab.visit("/account")
    tab.type("Current password", "a-password")
    tab.type("New password", "another-password")
    tab.click("Change password")
    expect tab.is_visible("Your password has been changed.")
  })
}

test "a stranger's attempt to join is refused, and makes no mail or account" with scenarios {
  play(() => {
    since = checkpoint()
    reply = post_join("ann", each(none, some("123456")))
    expect reply.status() == 403 and reply.contains("You need an invitation")
    anonymous().send(Server.reset.send_link("ann@example.com"))
    wait(1h)
    expect since.outgoing_calls("MAIL").is_empty()
    expect anonymous().send(Server.account.sign_in("ann@example.com", "a-password")) fails _
    expect signed_in("admin").send(Server.people.list()).map(it => it.name) == ["Temple office"]
  })
}

test "a new family is told to ask the office, and gets in by its invitation"
    with scenarios, test_tabs {
  play(() => {
    (temple, tab, since) = (open_temple(), open_tab("/"), checkpoint())
    expect tab.texts(css("main :is(button, a)")) == ["Sign in", "Forgot your password?"]
    expect tab.is_visible("If your family is new here, please ask the temple office to invite you.")
    expect post_join("mistry", none).status() == 403

    temple.office.send(Server.people.invite("mistry", "mistry@example.com", :family))
    tab.visit("/reset#{mailed_code("mistry", since)}")
    tab.type("Password", "a-password")
    tab.click("Set password")
    tab.click("Sign in with it")
    sign_in_by_form(tab, "mistry", "a-password")
    tab.click("Ask for a prayer")
    fill_in(tab, "Dinshaw")
    tab.click("Add to the diary")
    expect tab.texts(css("h1")) == ["Satum for Dinshaw"]
  })
}
