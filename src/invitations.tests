// Putting right the address of an invitation.
import test_tabs { BrowserTab, css }
import server/scenarios { anonymous, checkpoint, wait }
import ./account { joined, mailed_code, signed_in }
import ./main { play }
import ./people { id_of }
import ./regulars { choosing }
import ./request_pages
import ./reset
import ./temple { busy_day }
import ./requests

// `tab` is the office's, at People.
fn begin_change(tab: BrowserTab, email: Str) {
  tab.click("Change {email}")
  tab.click("Change address")
}

fn send_change(tab: BrowserTab, email: Str) {
  tab.type("New address", email)
  tab.click("Send a new invitation")
}

// Uses a link, and returns whether it worked.
fn opens(code: Str) -> Bool {
  status = anonymous().post_call(Server.reset.set_password(code, "a-password")).status()
  expect status == 200 or status == 403
  status == 200
}

test "a mistyped address is put right, and the family keeps its prayer and its priest"
    with scenarios, test_tabs {
  play(() => {
    (busy, start) = (busy_day(), checkpoint())
    office = copy busy.temple.office
    office.send(Server.people.invite("Sethna", "setna@example.com", :family))
    (id, first_link) = (id_of(office, "setna"), mailed_code("setna", start))
    soli = office.send(Server.requests.add(id, busy.temple.details("Soli")))
    office.send(choosing(:family(id), busy.kotwal))
    busy.temple.assign(soli, "2027-03-01", busy.kotwal)

    (tab, since) = (office.open_tab("/people"), checkpoint())
    begin_change(tab, "setna@example.com")
    send_change(tab, "sethna@example.com")
    expect tab.is_visible("A new invitation is on its way.")
    expect tab.texts(css(".person")).filter(it => it.contains("Sethna"))
      == ["Sethna Invitedsethna@example.com"]
    tab.close()

    expect not opens(first_link)
    wait(15m)
    anonymous().send(Server.reset.send_link("setna@example.com"))
    wait(15m)
    expect since.outgoing_calls("MAIL setna@").is_empty()

    expect opens(mailed_code("sethna", since))
    theirs = signed_in("sethna").open_tab("/requests/{soli}")
    expect theirs.texts(css("h1")) == ["Baj for Soli"]
      and theirs.texts(css(".badge"))[0] == "kotwal"
    expect theirs.is_visible("kotwal, the family's")
    expect joined("setna").send(Server.request_pages.mine()).is_empty()
  })
}
