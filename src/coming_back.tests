// A request's form that's left unsaved has to come back with all of its entries, or with none.
import test_tabs { BrowserTab, css, role }
import server/scenarios
import ../share/temple_year { MonthDay }
import ./main { play }
import ./request_pages
import ./requests { Details }
import ./temple { Temple, ask, fill_in, joined, open_temple }

type Detour = reload | link_and_back | link_and_address

fn take_detour(tab: BrowserTab, detour: Detour) {
  address = tab.address()
  if detour is not :reload { tab.click("Your account") }
  match detour {
    :reload => tab.reload()
    :link_and_back => tab.back()
    :link_and_address => tab.visit(address)
  }
}

const field_labels = [
  "Family",
  "In memory of",
  "Ceremony",
  "Roj (day)",
  "Mah (month)",
  "Gatha day",
  "Date of passing",
  "Note for the priest",
]

fn unfold_the_passing(tab: BrowserTab) {
  if tab.count(css("details:not([open])")) > 0 { tab.click("Find the day from an ordinary date") }
}

// All that the form's fields hold.
fn entries(tab: BrowserTab) -> List<Text> {
  unfold_the_passing(tab)
  shown = field_labels.filter(it => tab.is_visible(role(:field, it)))
  tab.texts(css(".choice:has(:checked) b")) + shown.map(it => "{it}: {tab.value(it)}")
}

fn yearly_in_uzirin(temple: Temple) -> Details {
  temple.details("Soli", :yearly(MonthDay { mah: :dae, roj: :adar }), :uzirin)
}

test "a change that's left and then saved is saved whole, or not at all" with scenarios, test_tabs {
  play(() => {
    (temple, mistry) = (open_temple(), joined("mistry"))
    was = yearly_in_uzirin(temple)
    tab = mistry.open_tab("/requests/{ask(mistry, was)}/edit")
    tab.click("Kadmi")
    tab.click("Every month")
    tab.type("Roj (day)", "9. Adar")
    tab.click("Havan")
    tab.type("Note for the priest", "Ring first")
    take_detour(tab, each(Detour.all))
    tab.click("Save")

    changed = Details {
      ..temple.details("Soli", :monthly(:adar)),
      calendar_id: temple.kadmi,
      note: "Ring first",
    }

    saved = mistry.send(Server.request_pages.mine()).last() else never
    expect tab.address() == "/prayers"
    expect [(was, "2027-05-20"), (changed, "2027-03-21")].has(
      (saved.standing.details, "{saved.next else never}")
    )
  })
}

test "the form for asking comes back with every entry, or with none" with scenarios, test_tabs {
  play(() => {
    _ = open_temple()
    tab = joined("mistry").open_tab("/ask")
    blank = entries(tab)
    fill_in(tab, "Soli")
    tab.type("Note for the priest", "Ring first")
    entered = entries(tab)
    take_detour(tab, each(Detour.all))
    expect entries(tab) == blank or entries(tab) == entered
  })
}

// ## Any entries, in any order

type Form = asking | asking_for_a_family | changing

// Each is a field and what's typed in it, or a thing to click.
const choices: [(Str, Str?); 14] = [
  ("In memory of", "Rusi"), ("Ceremony", "Jashan"), ("Shahenshahi", none), ("Kadmi", none),
  ("Every month", none), ("Every year", none), ("On a Gatha day", none), ("Roj (day)", "21. Ram"),
  ("Mah (month)", "4. Tir"), ("Gatha day", "2. Ushtavad"), ("Date of passing", "1998-03-01"),
  ("Pray on it monthly", none), ("Havan", none), ("Note for the priest", "Ring first"),
]

type Choice = Int where 0 <= it < choices.size

// Does nothing if the form doesn't offer it.
fn enter(tab: BrowserTab, choice: Choice) {
  unfold_the_passing(tab)
  match choices[choice] {
    (field, some(text)) => if tab.is_visible(role(:field, field)) { tab.type(field, text) }
    (target, none) => if tab.is_visible(target) { tab.click(target) }
  }
}

test "whatever is entered, and however the form is left, all of it comes back or none" (
  form: Form,
  visits: [([Choice; 5], Detour); 3],
) with scenarios, test_tabs {
  set_time_limit(5m)
  play(() => {
    (temple, mistry) = (open_temple(), joined("mistry"))
    tab = match form {
      :asking => mistry.open_tab("/ask")
      :asking_for_a_family => temple.office.open_tab("/ask")
      :changing => mistry.open_tab("/requests/{ask(mistry, yearly_in_uzirin(temple))}/edit")
    }

    untouched = entries(tab)
    for (picks, detour) in visits {
      if form is :asking_for_a_family {
        tab.type("Family", "mis")
        tab.click("mistry (mistry@example.com)")
      }

      for pick in picks { enter(tab, pick) }
      entered = entries(tab)
      take_detour(tab, detour)
      expect [copy untouched, entered].has(entries(tab))
    }
  })
}
