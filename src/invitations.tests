// Putting right the address of an invitation.
import calls { Edit, ExportCall }
import tasks
import test_tabs { BrowserTab, css }
import server/scenarios {
  Checkpoint, PeerResponse, TestClient, anonymous, checkpoint, day, set_peer, wait,
}
import ../share/dates { date }
import ./absences
import ./account
import ./duties
import ./main { play }
import ./people
import ./request_pages
import ./requests
import ./reset
import ./roles { Role }
import ./temple { busy_day, choosing, id_of, joined, mailed_code, mailed_codes, signed_in }

// `tab` is the office's, at People.
fn begin_change(tab: BrowserTab, email: Str) {
  tab.click("Change {email}")
  tab.click("Change address")
}

fn send_change(tab: BrowserTab, email: Str) {
  tab.type("New address", email)
  tab.click("Send a new invitation")
}

// Uses a link, and returns whether it worked.
fn opens(code: Str) -> Bool {
  anonymous().send(Server.reset.set_password(code, "a-password")) catch e {
    expect e.message == "This link has been used or has expired."
    return false
  }

  true
}

test "a mistyped address is put right, and the family keeps its prayer and its priest"
    with scenarios, test_tabs {
  play(() => {
    (busy, start) = (busy_day(), checkpoint())
    office = copy busy.temple.office
    office.send(Server.people.invite("Sethna", "setna@example.com", :family))
    (id, first_link) = (id_of(office, "setna"), mailed_code("setna", start))
    soli = office.send(Server.requests.add(id, busy.temple.details("Soli")))
    office.send(choosing(:family(id), busy.kotwal))
    busy.temple.assign(soli, "2027-03-01", busy.kotwal)

    (tab, since) = (office.open_tab("/people"), checkpoint())
    begin_change(tab, "setna@example.com")
    send_change(tab, "sethna@example.com")
    expect tab.is_visible("A new invitation is on its way.")
    expect tab.texts(css(".person")).filter(it => it.contains("Sethna"))
      == ["Sethna Invited sethna@example.com"]
    tab.close()

    expect not opens(first_link)
    wait(15m)
    anonymous().send(Server.reset.send_link("setna@example.com"))
    wait(15m)
    expect mailed_codes(since, to: "setna@").is_empty()

    expect opens(mailed_code("sethna", since))
    theirs = signed_in("sethna").open_tab("/requests/{soli}")
    expect theirs.texts(css("h1")) == ["Baj for Soli"]
      and theirs.texts(css(".badge"))[0] == "kotwal"
    expect theirs.is_visible("kotwal, the family's")
    expect joined("setna").send(Server.request_pages.mine()).is_empty()
  })
}

// The call that changes an address. Both are at example.com, and `from` is what the office saw.
fn readdressing(id: Str, from: Str, to: Str) -> ExportCall<Text> {
  Server.people.change_address(id, Edit.of("{from}@example.com", "{to}@example.com"))
}

data Invited { office: TestClient, id: Text, first_link: Text }

fn invite_at_setna(role: Role = :family) -> Invited {
  (office, since) = (signed_in("admin"), checkpoint())
  office.send(Server.people.invite("Sethna", "setna@example.com", role))
  Invited { id: id_of(office, "setna"), first_link: mailed_code("setna", since), office }
}

test "an invited priest keeps his ceremonies and his days away, even if his link had expired"
    with scenarios {
  play(() => {
    (busy, Invited { office, id, .. }) = (busy_day(), invite_at_setna(:priest))
    busy.temple.assign(busy.jal, "2027-03-31", id)
    _ = office.send(Server.absences.add(id, date("2027-04-30"), none))
    wait(8 * day)

    since = checkpoint()
    _ = office.send(readdressing(id, "setna", "sethna"))
    expect opens(mailed_code("sethna", since))
    priest = signed_in("sethna")
    expect priest.send(Server.duties.list(none, date("2027-03-31"))).prayers
        .map(it => it.in_memory_of)
      == ["Jal"]
    expect priest.send(Server.absences.list(none)).map(it => it.first) == [date("2027-04-30")]
  })
}

test "an invited administrator's address can be changed, and mail then goes only to the new one"
    with scenarios {
  play(() => {
    (Invited { office, id, first_link }, since) = (invite_at_setna(:administrator), checkpoint())
    _ = office.send(readdressing(id, "setna", "sethna"))
    wait(15m)
    for name in ["setna", "sethna"] {
      anonymous().send(Server.reset.send_link("{name}@example.com"))
    }

    wait(15m)
    expect mailed_codes(since, to: "sethna@").size == 2 and mailed_codes(since).size == 2
    expect not opens(first_link) and opens(mailed_code("sethna", since))
    expect signed_in("sethna").send(Server.account.my_role()) is :administrator
  })
}

test "a change that's refused alters nothing and sends no mail, and the first link still works"
    with scenarios {
  play(() => {
    busy = busy_day()
    Invited { office, id, first_link } = invite_at_setna()
    office.send(Server.people.invite("Zal", "zal@example.com", :family))
    (zal, mistry) = (id_of(office, "zal"), id_of(office, "mistry"))
    office.send(Server.people.set_disabled(zal, true))
    wait(1m)
    (everyone, since) = (office.send(Server.people.list()), checkpoint())

    for (call, reason) in [
      (readdressing(id, "setna", "mistry"), "already has an account"),
      (readdressing(id, "setna", "zal"), "already has an account"),
      (Server.people.change_address(id, Edit.of("setna@example.com", "sethna")), "isn't a valid"),
      (readdressing(mistry, "mistry", "sethna"), "already accepted"),
      (readdressing(id_of(office, "admin"), "admin", "sethna"), "already accepted"),
      (readdressing(zal, "zal", "sethna"), "is disabled"),
      (readdressing("nobody", "setna", "sethna"), "withdrawn"),
    ] {
      expect office.send(call) fails e and e.message.contains(reason)
    }

    expect office.send(readdressing(id, "stale", "sethna")) fails e
      and e.code == "changed_elsewhere"
    for outsider in [busy.mistry, signed_in("kotwal")] {
      expect outsider.send(readdressing(id, "setna", "sethna")) fails e and e.kind is :forbidden
    }

    wait(1m)
    expect office.send(Server.people.list()) == everyone and mailed_codes(since).is_empty()
    expect opens(first_link)
  })
}

test "a change that's begun before the link is used is refused, and isn't offered again"
    with scenarios, test_tabs {
  play(() => {
    Invited { office, first_link, .. } = invite_at_setna()
    tab = office.open_tab("/people")
    begin_change(tab, "setna@example.com")
    expect opens(first_link)
    wait(each(0s, 15s))
    send_change(tab, "sethna@example.com")
    expect tab.is_visible("They've already accepted, so their address can't be changed.")

    tab.click("Cancel")
    tab.click("Change setna@example.com")
    expect tab.texts(test_tabs.role(:menuitem)) == ["Make priest", "Make administrator", "Disable"]
  })
}

test "of a change and a use of the old link at once, just one works" with scenarios {
  play(() => {
    Invited { office, id, first_link } = invite_at_setna()
    calls_at_once = [
      office.new_call(readdressing(id, "setna", "sethna")),
      anonymous().new_call(Server.reset.set_password(first_link, "a-password")),
    ]

    simulate(only: [], () => {
      worked = tasks.map_index(2, i => calls_at_once[i].send()).map(it => it.status() == 200)
      person = office.send(Server.people.list()).first_where(it => it.id == id) else never
      expect worked == [person.email == "sethna@example.com", not person.is_invited]
      expect worked[0] != worked[1]
    })
  })
}

test "a mail that's still on its way to the old address doesn't open the account" with scenarios {
  play(() => {
    (office, start) = (signed_in("admin"), checkpoint())
    (relay, sent_to_old) = each((PeerResponse.down, 0), (PeerResponse.slow(20s), 1))
    set_peer("smtp", relay)
    office.send(Server.people.invite("Sethna", "setna@example.com", :family))
    wait(5s)
    _ = office.send(readdressing(id_of(office, "setna"), "setna", "sethna"))
    set_peer("smtp", :ok)
    wait(1h)
    expect mailed_codes(start, to: "setna@").size == sent_to_old
    for link in mailed_codes(start, to: "setna@") { expect not opens(link) }
    expect opens(mailed_code("sethna", start))
  })
}

// ## Whatever happens while the office is typing

// The first three are free. The others are the Mistrys', and two that aren't addresses.
const addresses = [
  "setna@example.com", "sethna@example.com", "sethnas@example.com", "Mistry@example.com", "sethna",
  "sethna@example",
]

type Address = Int where 0 <= it < addresses.size
type Event = nothing | link_asked_for | invited_again | disabled | enabled | link_used

data PlainAccount {
  id: Text,
  role: Role,
  email: Text,
  has_accepted: Bool = false,
  is_disabled: Bool = false,
  is_sure_of_link: Bool = true,  // Disabling an account ends its link.
}

// Part of the reason for which a change has to be refused.
fn PlainAccount.refusal(self, address: Address) -> Str? {
  if address == 4 { return "missing an '@'" }
  if @has_accepted { return "already accepted" }
  if @is_disabled { return "is disabled" }
  if address == 3 { return "already has an account" }
  if address == 5 { return "isn't a valid" }
  none
}

test "an open invitation's address can be changed, and then only its new link opens the account" (
  role: Role,
  rounds: [(Event, Address); 5],
) with scenarios, test_tabs {
  set_time_limit(5m)
  play(() => {
    (_, office, start) = (joined("mistry"), signed_in("admin"), checkpoint())
    office.send(Server.people.invite("Sethna", addresses[0], role))
    var plain = PlainAccount { id: id_of(office, "setna"), role, email: addresses[0] }
    tab = office.open_tab("/people")
    begin_change(tab, plain.email)
    for (event, address) in rounds {
      let_happen(office, edit plain, start, event)
      wait(5s)
      (earlier_links, since) = (mailed_codes(start), checkpoint())
      var everyone = office.send(Server.people.list())
      send_change(tab, addresses[address])
      wait(5s)

      if plain.refusal(address) is some(reason) {
        expect tab.has_text(css("dialog[open]"), reason) and mailed_codes(since).is_empty()
      } else {
        (plain.email, plain.is_sure_of_link) = (addresses[address], true)
        for edit person in everyone {
          if person.id == plain.id { person.email = plain.email }
        }

        expect mailed_codes(since).size == 1 and mailed_codes(since, to: plain.email).size == 1
        for link in earlier_links { expect not opens(link) }
        begin_change(tab, plain.email)
      }

      expect office.send(Server.people.list()) == everyone
    }

    let_happen(office, edit plain, start, :link_used)
  })
}

fn let_happen(office: TestClient, edit plain: PlainAccount, start: Checkpoint, event: Event) {
  match event {
    :nothing => {}
    :link_asked_for => anonymous().send(Server.reset.send_link(plain.email))
    :invited_again => if not plain.has_accepted and not plain.is_disabled {
      office.send(Server.people.invite("Sethna", plain.email, plain.role))
      plain.is_sure_of_link = true
    }
    :disabled | :enabled => {
      plain.is_disabled = event is :disabled
      office.send(Server.people.set_disabled(plain.id, plain.is_disabled))
      if plain.is_disabled { plain.is_sure_of_link = false }
    }
    :link_used => if plain.is_sure_of_link and not plain.has_accepted {
      wait(5s)
      expect opens(mailed_codes(start).last() else never)
      plain.has_accepted = true
    }
  }
}
