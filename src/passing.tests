// A day that's taken from the date of a passing, on the form for asking and on the one for
// changing.
import test_tabs { BrowserTab, css }
import server/scenarios { TestClient }
import ./account { joined }
import ./main { play }
import ./request_pages
import ./requests { fill_in }
import ./temple { Temple, ask, open_temple }

type Form = asking | changing

fn Form.button(self) -> Str {
  if self is :asking { "Add to the diary" } else { "Save" }
}

// Either form begins by Shahenshahi, monthly on Roj Bahman, with the field for a passing open.
fn open_form(temple: Temple, family: TestClient, form: Form) -> BrowserTab {
  tab = match form {
    :asking => family.open_tab("/ask")
    :changing =>
      family.open_tab("/requests/{ask(family, temple.details("Soli", :monthly(:bahman)))}/edit")
  }

  if form is :asking { fill_in(tab, "Soli") }
  tab.click("Find the day from an ordinary date")
  tab
}

// The form's day, and its next date.
fn previewed(tab: BrowserTab) -> List<Text> { tab.texts(css(".preview :is(p, li:first-child)")) }

// The calendar and the day of each request that stands.
fn saved(family: TestClient) -> List<Text> {
  family.send(Server.request_pages.mine())
    .filter(it => it.stops is none)
    .map(it => "{it.standing.details.recurrence.label()}, by the {it.calendar} calendar.")
}

test "a day from a passing follows the calendar and the date, and stays if that's emptied"
    with scenarios, test_tabs {
  play(() => {
    (temple, mistry, form) = (open_temple(), joined("mistry"), each(Form.all))
    tab = open_form(temple, mistry, form)
    tab.type("Date of passing", "1998-03-01")
    tab.click("Pray on it yearly")
    expect previewed(tab) == [
      "Every year on Roj Mohor, Mah Meher, by the Shahenshahi calendar.",
      "Tuesday 22 February 2028",
    ]

    tab.click("Kadmi")
    expect previewed(tab)
      == ["Every year on Roj Mohor, Mah Avan, by the Kadmi calendar.", "Tuesday 22 February 2028"]

    mended = "Every year on Roj Dae-pa-Meher, Mah Shehrevar, by the Kadmi calendar."
    tab.type("Date of passing", "1998-01-03")
    expect previewed(tab) == [mended, "Monday 27 December 2027"]
    tab.type("Date of passing", "")
    tab.click(form.button())
    expect saved(mistry) == [mended]
  })
}

test "a day that's chosen by hand stays, whatever the passing" with scenarios, test_tabs {
  play(() => {
    tab = open_form(open_temple(), joined("mistry"), each(Form.all))
    tab.type("Date of passing", "1998-03-01")
    expect previewed(tab)[0] == "Every month on Roj Bahman, by the Shahenshahi calendar."

    tab.click("Pray on it yearly")
    tab.type("Roj (day)", "21. Ram")
    tab.click("Kadmi")
    expect previewed(tab)
      == ["Every year on Roj Ram, Mah Meher, by the Kadmi calendar.", "Tuesday 1 February 2028"]
  })
}

test "a monthly day that lands on a Gatha day is emptied, and a yearly one becomes that day"
    with scenarios, test_tabs {
  play(() => {
    (temple, mistry, form) = (open_temple(), joined("mistry"), each(Form.all))
    (tab, before) = (open_form(temple, mistry, form), saved(mistry))
    tab.type("Date of passing", "2026-07-13")
    tab.click("Pray on it monthly")
    expect previewed(tab)
      == ["Every month on Roj Ardibehesht, by the Shahenshahi calendar.", "Monday 15 March 2027"]

    tab.click("Kadmi")
    expect tab.is_checked("Every month") and tab.value("Roj (day)") == ""
    tab.click(form.button())
    expect tab.is_visible("This is required.") and saved(mistry) == before

    tab.click("Shahenshahi")
    tab.click("Pray on it yearly")
    tab.click("Kadmi")
    on_gatha = "Every year on Spentomad Gatha, by the Kadmi calendar."
    expect previewed(tab) == [on_gatha, "Tuesday 13 July 2027"]
    tab.click(form.button())
    expect saved(mistry) == [on_gatha]
  })
}
