// Putting right the address of an invitation.
import test_tabs { BrowserTab, css }
import server/scenarios { Checkpoint, TestClient, anonymous, checkpoint, wait }
import ./account { joined, mailed_code, signed_in }
import ./main { play }
import ./people { id_of }
import ./regulars { choosing }
import ./request_pages
import ./reset
import ./roles { Role }
import ./temple { busy_day }
import ./requests

// `tab` is the office's, at People.
fn begin_change(tab: BrowserTab, email: Str) {
  tab.click("Change {email}")
  tab.click("Change address")
}

fn send_change(tab: BrowserTab, email: Str) {
  tab.type("New address", email)
  tab.click("Send a new invitation")
}

// Uses a link, and returns whether it worked.
fn opens(code: Str) -> Bool {
  anonymous().send(Server.reset.set_password(code, "a-password")) catch e {
    expect e.message == "This link has been used or has expired."
    return false
  }

  true
}

test "a mistyped address is put right, and the family keeps its prayer and its priest"
    with scenarios, test_tabs {
  play(() => {
    (busy, start) = (busy_day(), checkpoint())
    office = copy busy.temple.office
    office.send(Server.people.invite("Sethna", "setna@example.com", :family))
    (id, first_link) = (id_of(office, "setna"), mailed_code("setna", start))
    soli = office.send(Server.requests.add(id, busy.temple.details("Soli")))
    office.send(choosing(:family(id), busy.kotwal))
    busy.temple.assign(soli, "2027-03-01", busy.kotwal)

    (tab, since) = (office.open_tab("/people"), checkpoint())
    begin_change(tab, "setna@example.com")
    send_change(tab, "sethna@example.com")
    expect tab.is_visible("A new invitation is on its way.")
    expect tab.texts(css(".person")).filter(it => it.contains("Sethna"))
      == ["Sethna Invited sethna@example.com"]
    tab.close()

    expect not opens(first_link)
    wait(15m)
    anonymous().send(Server.reset.send_link("setna@example.com"))
    wait(15m)
    expect since.outgoing_calls("MAIL setna@").is_empty()

    expect opens(mailed_code("sethna", since))
    theirs = signed_in("sethna").open_tab("/requests/{soli}")
    expect theirs.texts(css("h1")) == ["Baj for Soli"]
      and theirs.texts(css(".badge"))[0] == "kotwal"
    expect theirs.is_visible("kotwal, the family's")
    expect joined("setna").send(Server.request_pages.mine()).is_empty()
  })
}

// ## Whatever happens while the office is typing

// The first three are free. The others are the Mistrys', and two that aren't addresses.
const addresses = [
  "setna@example.com", "sethna@example.com", "sethnas@example.com", "Mistry@example.com", "sethna",
  "sethna@example",
]

type Address = Int where 0 <= it < addresses.size
type Event = nothing | link_asked_for | invited_again | disabled | enabled | link_used

data PlainAccount {
  id: Text,
  role: Role,
  email: Text,
  has_accepted: Bool = false,
  is_disabled: Bool = false,
  is_sure_of_link: Bool = true,  // Disabling an account ends its link.
}

// Part of the reason for which a change has to be refused.
fn PlainAccount.refusal(self, address: Address) -> Str? {
  if address == 4 { return "missing an '@'" }
  if @has_accepted { return "already accepted" }
  if @is_disabled { return "is disabled" }
  if address == 3 { return "already has an account" }
  if address == 5 { return "isn't a valid" }
  none
}

fn links(since: Checkpoint) -> List<Text> {
  since.outgoing_calls("MAIL").map(it => Text(it.body.lines()[0].cut('#').1 else never))
}

test "an open invitation's address can be changed, and then only its new link opens the account" (
  role: Role,
  rounds: [(Event, Address); 5],
) with scenarios, test_tabs {
  set_time_limit(5m)
  play(() => {
    (_, office, start) = (joined("mistry"), signed_in("admin"), checkpoint())
    office.send(Server.people.invite("Sethna", addresses[0], role))
    var plain = PlainAccount { id: id_of(office, "setna"), role, email: addresses[0] }
    tab = office.open_tab("/people")
    begin_change(tab, plain.email)
    for (event, address) in rounds {
      let_happen(office, edit plain, start, event)
      wait(5s)
      (earlier_links, since) = (links(start), checkpoint())
      var everyone = office.send(Server.people.list())
      send_change(tab, addresses[address])
      wait(5s)

      if plain.refusal(address) is some(reason) {
        expect tab.has_text(css("dialog[open]"), reason) and links(since).is_empty()
      } else {
        (plain.email, plain.is_sure_of_link) = (addresses[address], true)
        for edit person in everyone {
          if person.id == plain.id { person.email = plain.email }
        }

        expect links(since).size == 1 and since.outgoing_calls("MAIL {plain.email}").size == 1
        for link in earlier_links { expect not opens(link) }
        begin_change(tab, plain.email)
      }

      expect office.send(Server.people.list()) == everyone
    }

    let_happen(office, edit plain, start, :link_used)
  })
}

fn let_happen(office: TestClient, edit plain: PlainAccount, start: Checkpoint, event: Event) {
  match event {
    :nothing => {}
    :link_asked_for => anonymous().send(Server.reset.send_link(plain.email))
    :invited_again => if not plain.has_accepted and not plain.is_disabled {
      office.send(Server.people.invite("Sethna", plain.email, plain.role))
      plain.is_sure_of_link = true
    }
    :disabled | :enabled => {
      plain.is_disabled = event is :disabled
      office.send(Server.people.set_disabled(plain.id, plain.is_disabled))
      if plain.is_disabled { plain.is_sure_of_link = false }
    }
    :link_used => if plain.is_sure_of_link and not plain.has_accepted {
      wait(5s)
      expect opens(links(start).last() else never)
      plain.has_accepted = true
    }
  }
}
