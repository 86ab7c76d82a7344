// The last rota, as Needed shows it.
import test_tabs { BrowserTab, css }
import server/scenarios { becomes_true, wait }
import ../share/dates { date }
import ./absences
import ./main { play }
import ./temple { ask_for_rusi, assigned, busy_day, invited, save_rota, signed_in, undoing }

fn offer_in(tab: BrowserTab) -> List<Text> { tab.texts(css(".last-rota p")) }

test "Needed offers the last rota, asks first, and says how many were flagged"
    with scenarios, test_tabs {
  play(() => {
    busy = busy_day()
    (office, _) = (busy.temple.office, ask_for_rusi(busy))
    tab = office.open_tab("/needed")
    expect not tab.is_visible("Undo the rota")
    tab.type("Last date", "2027-04-01")
    tab.click("Preview the rota")
    tab.click("Save the rota")
    expect offer_in(tab)
      == ["The last rota is for Mon 1 Mar 2027 to Thu 1 Apr 2027, and was saved on Mon 1 Mar 2027."]

    tab.click("Undo the rota")
    expect tab.is_visible("Undo the rota for Mon 1 Mar 2027 to Thu 1 Apr 2027?")
    expect tab.screen().contains("8 prayers will be flagged again.")
    tab.click("Cancel")
    expect assigned(office).size == 8

    tab.click("Undo the rota")
    tab.set_network(each(:ok, :lost_reply(1)))
    tab.click("Undo it")
    expect becomes_true(10s, () => tab.is_visible("Rota undone. 8 prayers flagged again."))
    expect tab.texts(css(".prayer-title"))
      == ["Baj for Dinshaw", "Baj for Jal", "Baj for Perin", "Baj for Rusi"]
    expect offer_in(tab).is_empty() and not tab.is_visible("Undo the rota")
  })
}

test "an undoing is refused if another rota has been saved, whether or not the page has heard"
    with scenarios, test_tabs {
  play(() => {
    busy = busy_day()
    (office, _, (sethna, _)) =
      (busy.temple.office, ask_for_rusi(busy), invited("sethna", :administrator))
    expect save_rota(office, "2027-03-01", "2027-03-02") == 4
    tab = office.open_tab("/needed")
    tab.click("Undo the rota")
    has_heard = each(true, false)
    if not has_heard {
      tab.set_network(:late_request(2s))
      tab.click("Undo it")
    }

    expect save_rota(sethna, "2027-03-31", "2027-04-01") == 4
    wait(20s)
    tab.set_network(:ok)
    if has_heard { tab.click("Undo it") }
    expect tab.is_visible("Nothing was changed, since another rota has now been saved.")
    expect assigned(office).size == 8
    expect offer_in(tab) == [
      "The last rota is for Wed 31 Mar 2027 to Thu 1 Apr 2027, and was saved on Mon 1 Mar 2027.",
    ]

    tab.click("Undo the rota")
    tab.click("Undo it")
    expect tab.is_visible("Rota undone. 4 prayers flagged again.") and offer_in(tab).is_empty()
    expect assigned(office)
      == ["1/3 Dinshaw dastur", "1/3 Jal kotwal", "1/3 Perin dastur", "2/3 Rusi kotwal"]
  })
}

test "the office is told if someone else has undone the rota since it was asked"
    with scenarios, test_tabs {
  play(() => {
    (office, (sethna, _)) = (busy_day().temple.office, invited("sethna", :administrator))
    expect save_rota(office, "2027-03-01", "2027-03-02") == 3
    tab = office.open_tab("/needed")
    tab.click("Undo the rota")
    expect sethna.send(undoing(sethna)) == 3
    wait(20s)
    tab.click("Undo it")
    expect tab.is_visible("Nothing was changed, since that rota has already been undone.")
    expect offer_in(tab).is_empty()
  })
}

test "no other change stops an open confirmation, even one that leaves nothing to flag"
    with scenarios, test_tabs {
  play(() => {
    busy = busy_day()
    office = busy.temple.office
    expect save_rota(office, "2027-03-31", "2027-03-31") == 3
    tab = office.open_tab("/needed")
    tab.click("Undo the rota")
    (away, flagged) = each((1, "1 prayer"), (2, "0 prayers"))
    for id in [busy.dastur, busy.kotwal][..away] {
      _ = office.send(Server.absences.add(id, date("2027-03-31"), none))
    }

    wait(20s)
    tab.click("Undo it")
    expect tab.is_visible("Rota undone. {flagged} flagged again.") and assigned(office).is_empty()
  })
}

test "a page that's left open past dawn doesn't count the day that has passed"
    with scenarios, test_tabs {
  play(() => {
    expect save_rota(busy_day().temple.office, "2027-03-01", "2027-04-01") == 6
    wait(15h + 20m)
    tab = signed_in("admin").open_tab("/needed")
    wait(10m)
    expect offer_in(tab)
      == ["The last rota is for Mon 1 Mar 2027 to Thu 1 Apr 2027, and was saved on Mon 1 Mar 2027."]
    tab.click("Undo the rota")
    expect tab.screen().contains("3 prayers will be flagged again.")
  })
}
