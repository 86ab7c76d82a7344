// A request's form that's left unsaved has to come back with all of its entries, or with none.
import test_tabs { BrowserTab, css, role }
import server/scenarios
import ../share/temple_year { MonthDay }
import ./account { joined }
import ./main { play }
import ./request_pages
import ./requests { Details, fill_in }
import ./temple { Temple, ask, open_temple }

type Detour = reload | link_and_back

fn take_detour(tab: BrowserTab, detour: Detour) {
  match detour {
    :reload => tab.reload()
    :link_and_back => {
      tab.click("Your account")
      tab.back()
    }
  }
}

const field_labels = [
  "Family",
  "In memory of",
  "Ceremony",
  "Roj (day)",
  "Mah (month)",
  "Gatha day",
  "Note for the priest",
]

// All that the form's fields hold.
fn entries(tab: BrowserTab) -> List<Text> {
  shown = field_labels.filter(it => tab.is_visible(role(:field, it)))
  tab.texts(css(".choice:has(:checked) b")) + shown.map(it => "{it}: {tab.value(it)}")
}

fn yearly_in_uzirin(temple: Temple) -> Details {
  temple.details("Soli", :yearly(MonthDay { mah: :dae, roj: :adar }), :uzirin)
}

test "a change that's left and then saved is saved whole, or not at all" with scenarios, test_tabs {
  play(() => {
    (temple, mistry) = (open_temple(), joined("mistry"))
    was = yearly_in_uzirin(temple)
    tab = mistry.open_tab("/requests/{ask(mistry, was)}/edit")
    tab.click("Kadmi")
    tab.click("Every month")
    tab.type("Roj (day)", "9. Adar")
    tab.click("Havan")
    tab.type("Note for the priest", "Ring first")
    take_detour(tab, each(Detour.all))
    tab.click("Save")

    changed = Details {
      ..temple.details("Soli", :monthly(:adar)),
      calendar_id: temple.kadmi,
      note: "Ring first",
    }

    saved = mistry.send(Server.request_pages.mine()).last() else never
    expect tab.address() == "/prayers"
    expect [(was, "2027-05-20"), (changed, "2027-03-21")].has(
      (saved.standing.details, "{saved.next else never}")
    )
  })
}

test "the form for asking comes back with every entry, or with none" with scenarios, test_tabs {
  play(() => {
    _ = open_temple()
    tab = joined("mistry").open_tab("/ask")
    blank = entries(tab)
    fill_in(tab, "Soli")
    tab.type("Note for the priest", "Ring first")
    entered = entries(tab)
    take_detour(tab, each(Detour.all))
    expect entries(tab) == blank or entries(tab) == entered
  })
}
