import test_tabs { css }
import server/scenarios { anonymous, wait }
import ./main { play }
import ./prayers
import ./request_pages
import ./temple {
  ask, busy_day, changing, fill_in, invited, joined, open_temple, signed_in, standing, stop_request,
  stopping, ticking,
}

test "another family or a priest can't read, change or stop a request" with scenarios {
  play(() => {
    temple = open_temple()
    (mistry, details) = (joined("mistry"), temple.details("Dinshaw"))
    id = ask(mistry, details)
    (stranger, _) = invited("wadia", each(:family, :priest))

    expect stranger.send(Server.request_pages.one(id)) fails e and e.kind is :not_found
    renamed = temple.details("Someone else")
    expect stranger.send(changing(id, details, renamed)) fails e and e.kind is :not_found
    expect stranger.send(stopping(Standing { id, details })) fails e and e.kind is :not_found
    expect anonymous().send(Server.request_pages.one(id)) fails e and e.kind is :signed_out
    expect standing(mistry, id).details == details
  })
}

test "only an administrator can ask on another family's behalf" with scenarios {
  play(() => {
    temple = open_temple()
    (mistry, mistry_id) = invited("mistry")
    asking = Server.requests.add(mistry_id, temple.details("Dinshaw"))
    expect joined("wadia").send(asking) fails e and e.kind is :forbidden
    id = temple.office.send(asking)
    expect standing(mistry, id).details.in_memory_of == "Dinshaw"
  })
}

test "a screen that's out of date can't stop or change a request" with scenarios {
  play(() => {
    temple = open_temple()
    (mistry, before, after) =
      (joined("mistry"), temple.details("Dinsha"), temple.details("Dinshaw"))
    id = ask(mistry, before)
    _ = temple.office.send(changing(id, before, after))
    stale = Standing { id, details: before }
    expect mistry.send(stopping(stale)) fails e and e.code == "changed_elsewhere"

    stop_request(mistry, id)
    expect temple.office.send(changing(id, after, before)) fails e
      and e.message.contains("already been stopped")
  })
}

test "a request needs a calendar that exists" with scenarios {
  play(() => {
    details = Details { ..open_temple().details("Dinshaw"), calendar_id: "fasli" }
    expect ask(joined("mistry"), details) fails e and e.message.contains("has been removed")
  })
}

test "one account can't flood the diary" with scenarios {
  play(() => {
    (details, (mistry, mistry_id)) = (open_temple().details("Dinshaw"), invited("mistry"))
    (id, renamed) = (ask(mistry, details), Details { ..details, in_memory_of: "Jal" })

    // New words don't count as a request, and aren't refused at the limit.
    _ = mistry.send(changing(id, details, renamed))
    for _ in 1..300 { _ = ask(mistry, details) }
    _ = mistry.send(changing(id, renamed, details))
    expect ask(mistry, details) fails e and e.message.contains("ask the office")
    _ = signed_in("admin").send(Server.requests.add(mistry_id, details))
  })
}

// ## Through the page

test "a family sees the dates as it chooses, and then has those dates" with scenarios, test_tabs {
  play(() => {
    _ = open_temple()
    tab = joined("mistry").open_tab("/")
    tab.click("Ask for a prayer")
    fill_in(tab, "Dinshaw")
    expect tab.texts(css(".preview li"))[0] == "Sunday 14 March 2027"

    tab.click("Kadmi")
    tab.click("On a Gatha day")
    tab.type("Gatha day", "1. Ahunavad")
    expect tab.texts(css(".preview li"))[..2] == ["Sunday 11 July 2027", "Monday 10 July 2028"]
    tab.click("Add to the diary")
    expect tab.is_visible("Every year on Ahunavad Gatha")
    expect tab.texts(css("time"))[..2] == ["Sun 11 Jul 2027", "Mon 10 Jul 2028"]
  })
}

test "a family finds the day from the date of a passing" with scenarios, test_tabs {
  play(() => {
    _ = open_temple()
    tab = joined("mistry").open_tab("/ask")
    fill_in(tab, "Dinshaw")
    tab.click("Find the day from an ordinary date")
    tab.type("Date of passing", "2019-08-20")
    expect tab.is_visible("That was Roj Shehrevar, Mah Fravardin by the Shahenshahi calendar.")
    tab.click("Pray on it yearly")
    tab.click("Add to the diary")
    expect tab.texts(css("time"))[..2] == ["Wed 18 Aug 2027", "Thu 17 Aug 2028"]
  })
}

test "a request isn't sent until it has a calendar, a day and a period" with scenarios, test_tabs {
  play(() => {
    _ = open_temple()
    tab = joined("mistry").open_tab("/ask")
    tab.type("In memory of", "Dinshaw")
    tab.type("Ceremony", "Baj")
    tab.click("Add to the diary")
    expect tab.is_visible("Choose your family's calendar.")
    expect tab.screen().split_text("This is required.").list().size == 3
    expect tab.address() == "/ask"
  })
}

test "a blank name is explained, and a lost reply doesn't ask twice" with scenarios, test_tabs {
  play(() => {
    _ = open_temple()
    mistry = joined("mistry")
    tab = mistry.open_tab("/ask")
    fill_in(tab, " ")
    tab.click("Add to the diary")
    expect tab.is_visible("Enter a name of up to 120 characters.")

    tab.type("In memory of", "Dinshaw")
    tab.set_network(each(:lost_request(1), :lost_reply(1), :repeat(5s)))
    tab.click("Add to the diary")
    wait(45s)
    expect mistry.send(Server.request_pages.mine()).size == 1
  })
}

test "the limits on a name and a note count characters, and not bytes" with scenarios, test_tabs {
  play(() => {
    (_, mistry) = (open_temple(), joined("mistry"))
    (name, note, tab) = ("ક".repeat(120), "ક".repeat(500), mistry.open_tab("/ask"))
    for (typed_name, typed_note, said) in [
      ("{name}ક", "{note}", "Enter a name of up to 120 characters."),
      ("{name}", "{note}ક", "Keep the note to 500 characters."),
      ("{name}", "{note}", "The prayer is in the temple's diary."),
    ] {
      fill_in(tab, typed_name)
      tab.type("Note for the priest", typed_note)
      tab.click("Add to the diary")
      expect tab.is_visible(said)
    }

    saved = mistry.send(Server.request_pages.mine()).map(it => it.standing.details)
    expect saved.map(it => (it.in_memory_of, it.note)) == [(name, note)]
  })
}

test "a corrected name keeps its priest, and a new day needs one afresh" with scenarios, test_tabs {
  play(() => {
    (temple, mistry, (_, kotwal)) = (open_temple(), joined("mistry"), invited("kotwal", :priest))
    id = ask(mistry, temple.details("Dinsha"))
    temple.assign(id, "2027-03-01", kotwal)
    tab = mistry.open_tab("/requests/{id}")
    tab.click("Change")
    tab.type("In memory of", "Dinshaw")
    tab.click("Save")
    expect tab.texts(css(".upcoming .badge"))[0] == "kotwal"

    tab.visit("/requests/{id}/edit")
    tab.type("Roj (day)", "20. Behram")
    tab.click("Save")
    expect tab.texts(css(".upcoming time"))[..2] == ["Tue 2 Mar 2027", "Thu 1 Apr 2027"]
    expect tab.texts(css(".upcoming .badge"))[0] == "Needs a priest"
    expect tab.texts(css(".requests a")) == ["Baj for Dinshaw"]
  })
}

test "a change isn't previewed for today once today's ceremony has been prayed"
    with scenarios, test_tabs {
  play(() => {
    busy = busy_day()
    busy.temple.assign(busy.jal, "2027-03-01", busy.kotwal)
    busy.temple.office.send(ticking(busy.jal, "2027-03-01"))
    tab = busy.mistry.open_tab("/requests/{busy.jal}/edit")
    tab.click("Aiwisruthrem")
    expect tab.texts(css(".preview li"))[0] == "Wednesday 31 March 2027"
  })
}

type Earlier = nothing | assigned | prayed | prayed_and_moved

test "the dates that are previewed for a change are those that the family then has"
    with scenarios, test_tabs {
  set_time_limit(2m)
  play(() => {
    (temple, mistry, (_, kotwal)) = (open_temple(), joined("mistry"), invited("kotwal", :priest))
    (details, earlier) = (temple.details("Dinshaw"), each(Earlier.all))
    id = ask(mistry, details)
    if earlier is not :nothing { temple.assign(id, "2027-03-01", kotwal) }
    if earlier is :prayed | :prayed_and_moved { temple.office.send(ticking(id, "2027-03-01")) }
    if earlier is :prayed_and_moved {
      _ = mistry.send(changing(id, details, Details { ..details, geh: :uzirin }))
    }

    newest = mistry.send(Server.request_pages.mine()).last() else never
    tab = mistry.open_tab("/requests/{newest.standing.id}/edit")
    tab.type("Note for the priest", "Also for Jal")
    tab.click(each("Every month", "Kadmi", "Aiwisruthrem"))
    previewed = tab.texts(css(".preview li"))
    tab.click("Save")

    to_come = mistry.send(Server.prayers.upcoming()).filter(it => not it.is_prayed)
    expect previewed == to_come[..6].map(it => dates.long(it.date))
  })
}

test "the office enters a request for a family, and finds it among everyone's"
    with scenarios, test_tabs {
  play(() => {
    busy = busy_day()
    stop_request(busy.mistry, busy.jal)
    tab = busy.temple.office.open_tab("/requests")
    tab.click("Enter a request")
    tab.type("Family", "wad")
    tab.click("wadia (wadia@example.com)")
    fill_in(tab, "Soli")
    tab.click("Add to the diary")
    tab.click("Assign a priest to Satum for Soli on Sun 14 Mar")
    tab.click("Assign dastur")
    theirs = signed_in("wadia").send(Server.prayers.upcoming())[1]
    expect theirs.in_memory_of == "Soli" and theirs.priest?.name == "dastur"

    tab.click("Requests")
    expect tab.texts(css("td a")) == ["Baj for Dinshaw", "Baj for Perin", "Satum for Soli"]
    expect tab.texts(css("tbody tr:last-child td"))[1..]
      == ["wadia", "Every month on Roj Bahman", "Shahenshahi", "Uzirin", "Sun 14 Mar 2027", ""]
  })
}
