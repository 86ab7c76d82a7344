// What becomes of a request's dates when its name, ceremony or note changes.
import tasks
import test_tabs { BrowserTab, css }
import server/scenarios { TestClient, day, kill, start, wait }
import ../share/dates { date }
import ../share/temple_year { MonthDay }
import ./duties
import ./main { play }
import ./prayers
import ./request_pages
import ./requests { Details }
import ./temple {
  Temple, ask, busy_day, changing, invited, joined, open_temple, signed_in, standing, ticking,
}

data Scene { temple: Temple, mistry: TestClient, kotwal: TestClient, id: Text }

// The Mistrys have one request, a monthly Baj for Dinshaw, and Kotwal is down for these dates.
fn baj_for_dinshaw(kotwals_dates: [Str]) -> Scene {
  (temple, mistry) = (open_temple(), joined("mistry"))
  (kotwal, kotwal_id) = invited("kotwal", :priest)
  id = ask(mistry, temple.details("Dinshaw"))
  for on in kotwals_dates { temple.assign(id, on, kotwal_id) }
  Scene { temple, mistry, kotwal, id }
}

fn Scene.change(self, name: Str, note: Str = "") {
  was = standing(@mistry, @id).details
  _ = @mistry.send(changing(@id, was, Details { ..was, in_memory_of: name, note }))
}

// The request's first three dates, each with its name, note and priest.
fn Scene.record(self) -> List<Text> {
  page = @mistry.send(Server.request_pages.one(@id))
  (page.earlier.reversed() + page.upcoming)[..3].map(
    it => "{it.date} {it.in_memory_of} ({it.note}) {it.priest?.name else "flagged"}"
  )
}

// The title and any note in a list's row, counted from 1.
fn words_in(tab: BrowserTab, row: Int) -> List<Text> {
  tab.texts(css(".prayer:nth-child({row}) :is(.prayer-title, .note)"))
}

test "a ceremony that was prayed keeps its words on every screen" with scenarios, test_tabs {
  play(() => {
    scene = baj_for_dinshaw(["2027-03-01", "2027-03-31"])
    scene.kotwal.send(ticking(scene.id, "2027-03-01"))
    family = scene.mistry.open_tab("/requests/{scene.id}/edit")
    family.type("In memory of", "Jal")
    family.type("Ceremony", "Afringan")
    family.type("Note for the priest", "Ring first")
    expect family.is_visible("This change will count from Tuesday 2 March 2027.")
    family.click("Save")
    expect family.texts(css(".requests a")) == ["Afringan for Jal"]

    (office, priest) = (scene.temple.office.open_tab("/"), scene.kotwal.open_tab("/"))
    for is_prayed in [true, false] {
      scene.kotwal.send(ticking(scene.id, "2027-03-01", is_prayed))
      for (tab, screen) in [(office, "/diary"), (priest, "/duties")] {
        tab.visit("{screen}?date=2027-03-01")
        expect words_in(tab, 1) == ["Baj for Dinshaw"]
        tab.visit("{screen}?date=2027-03-31")
        expect words_in(tab, 1) == ["Afringan for Jal", "Ring first"]
      }

      for screen in ["/prayers", "/requests/{scene.id}"] {
        family.visit(screen)
        expect words_in(family, 1) == ["Baj for Dinshaw"]
        expect words_in(family, 2) == ["Afringan for Jal", "Ring first"]
        expect family.texts(css(".prayer .badge"))[1] == "kotwal"
      }

      office.visit("/requests")
      cells = office.texts(css("tbody td"))
      expect cells[0] == "Afringan for Jal" and cells[5] == "Wed 31 Mar 2027"
    }
  })
}

test "a yearly prayer that's given another ceremony once it's prayed next has that in a year"
    with scenarios, test_tabs {
  play(() => {
    busy = busy_day()
    was = busy.temple.details(
      "Soli",
      :yearly(MonthDay { mah: :meher, roj: :fravardin }),
      :rapithwin,
    )
    soli = ask(busy.mistry, was)
    busy.temple.assign(soli, "2027-03-01", busy.kotwal)
    busy.temple.office.send(ticking(soli, "2027-03-01"))
    _ = busy.mistry.send(changing(soli, was, Details { ..was, ceremony: :afringan }))

    family = busy.mistry.open_tab("/prayers")
    family.click("Show all 25 in the coming year")
    expect family.texts(css(".requests a"))[2] == "Afringan for Soli"
    expect family.texts(css(".upcoming a")).filter(it => it.contains("Soli")) == ["Baj for Soli"]
    expect family.texts(css(".upcoming li:has([href$='{soli}']) time")) == ["Mon 1 Mar 2027"]

    family.visit("/requests/{soli}")
    expect family.texts(css("h1")) == ["Afringan for Soli"]
    expect family.texts(css(".prayer-title"))
      == ["Baj for Soli"] + List.filled(4, Text("Afringan for Soli"))

    cells = busy.temple.office.open_tab("/requests").texts(css("tbody tr:last-child td"))
    expect cells[0] == "Afringan for Soli" and cells[5] == "Tue 29 Feb 2028"
  })
}

test "each date keeps the words that it had, and a priest gets only those of his own"
    with scenarios, test_tabs {
  play(() => {
    scene = baj_for_dinshaw(["2027-03-01"])
    form = scene.mistry.open_tab("/requests/{scene.id}/edit")
    expect form.is_visible("This change will count from Monday 1 March 2027.")
    form.close()
    scene.change("Dinsha")
    expect scene.record()[0] == "2027-03-01 Dinsha () kotwal"

    wait(day)
    scene.change("Dinsha", note: "Please don't phone")
    sent = [
      scene.kotwal.post_call(Server.duties.list(none, date("2027-03-01"))),
      scene.kotwal.post_call(Server.duties.list(none, date("2027-03-31"))),
      scene.kotwal.post_call(Server.request_pages.one(scene.id)),
      scene.kotwal.post_call(Server.request_pages.mine()),
      scene.kotwal.post_call(Server.prayers.upcoming()),
    ]
    expect sent[0].contains("Dinsha") and not sent.any(reply => reply.contains("phone"))

    wait(30 * day)
    later = Scene { ..scene, mistry: signed_in("mistry") }
    later.change("Rusi")
    kill()
    start([])
    expect later.record() == [
      "2027-03-01 Dinsha () kotwal",
      "2027-03-31 Dinsha (Please don't phone) flagged",
      "2027-04-30 Rusi () flagged",
    ]
  })
}

test "a change that races a tick reaches today whole, or not at all" with scenarios {
  play(() => {
    scene = baj_for_dinshaw(["2027-03-01"])
    simulate(only: [], () => {
      // The record is read after the tick, and after the change.
      seen = tasks.map_index(2, i => {
        if i == 0 {
          scene.kotwal.send(ticking(scene.id, "2027-03-01"))
        } else {
          scene.change("Jal", note: "Ring first")
        }

        scene.record()
      })

      expect seen.all(it => it[0] == scene.record()[0])
      expect seen[0][0] is "2027-03-01 Dinshaw () kotwal" | "2027-03-01 Jal (Ring first) kotwal"
      expect seen[1][1] == "2027-03-31 Jal (Ring first) flagged"
    })
  })
}
