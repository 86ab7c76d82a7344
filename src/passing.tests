// A day that's taken from the date of a passing, on the form for asking and on the one for
// changing.
import test_tabs { BrowserTab, css, role }
import time { Date }
import server/scenarios { TestClient, wait }
import ../share/dates { date }
import ../share/temple_names { Gatha, Mah, Roj }
import ./main { play }
import ./request_pages
import ./temple { Temple, ask, correcting, fill_in, joined, open_temple }

type Form = asking | changing

fn Form.button(self) -> Str {
  if self is :asking { "Add to the diary" } else { "Save" }
}

// Either form begins by Shahenshahi, monthly on Roj Bahman, with the field for a passing open.
fn open_form(temple: Temple, family: TestClient, form: Form) -> BrowserTab {
  tab = match form {
    :asking => family.open_tab("/ask")
    :changing =>
      family.open_tab("/requests/{ask(family, temple.details("Soli", :monthly(:bahman)))}/edit")
  }

  if form is :asking { fill_in(tab, "Soli") }
  tab.click("Find the day from an ordinary date")
  tab
}

// The form's day, and its next date.
fn previewed(tab: BrowserTab) -> List<Text> { tab.texts(css(".preview :is(p, li:first-child)")) }

// The calendar and the day of each request that stands.
fn saved(family: TestClient) -> List<Text> {
  family.send(Server.request_pages.mine())
    .filter(it => it.stops is none)
    .map(it => "{it.standing.details.recurrence.label()}, by the {it.calendar} calendar.")
}

test "a day from a passing follows the calendar and the date, and stays if that's emptied"
    with scenarios, test_tabs {
  play(() => {
    (temple, mistry, form) = (open_temple(), joined("mistry"), each(Form.all))
    tab = open_form(temple, mistry, form)
    tab.type("Date of passing", "1998-03-01")
    tab.click("Pray on it yearly")
    expect previewed(tab) == [
      "Every year on Roj Mohor, Mah Meher, by the Shahenshahi calendar.",
      "Tuesday 22 February 2028",
    ]

    tab.click("Kadmi")
    expect previewed(tab)
      == ["Every year on Roj Mohor, Mah Avan, by the Kadmi calendar.", "Tuesday 22 February 2028"]

    mended = "Every year on Roj Dae-pa-Meher, Mah Shehrevar, by the Kadmi calendar."
    tab.type("Date of passing", "1998-01-03")
    expect previewed(tab) == [mended, "Monday 27 December 2027"]
    tab.type("Date of passing", "")
    tab.click(form.button())
    expect saved(mistry) == [mended]
  })
}

test "a day that's chosen by hand stays, whatever the passing" with scenarios, test_tabs {
  play(() => {
    tab = open_form(open_temple(), joined("mistry"), each(Form.all))
    tab.type("Date of passing", "1998-03-01")
    expect previewed(tab)[0] == "Every month on Roj Bahman, by the Shahenshahi calendar."

    tab.click("Pray on it yearly")
    tab.type("Roj (day)", "21. Ram")
    tab.click("Kadmi")
    expect previewed(tab)
      == ["Every year on Roj Ram, Mah Meher, by the Kadmi calendar.", "Tuesday 1 February 2028"]
  })
}

test "a monthly day that lands on a Gatha day is emptied, and a yearly one becomes that day"
    with scenarios, test_tabs {
  play(() => {
    (temple, mistry, form) = (open_temple(), joined("mistry"), each(Form.all))
    (tab, before) = (open_form(temple, mistry, form), saved(mistry))
    tab.type("Date of passing", "2026-07-13")
    tab.click("Pray on it monthly")
    expect previewed(tab)
      == ["Every month on Roj Ardibehesht, by the Shahenshahi calendar.", "Monday 15 March 2027"]

    tab.click("Kadmi")
    expect tab.is_checked("Every month") and tab.value("Roj (day)") == ""
    tab.click(form.button())
    expect tab.is_visible("This is required.") and saved(mistry) == before

    tab.click("Shahenshahi")
    tab.click("Pray on it yearly")
    tab.click("Kadmi")
    on_gatha = "Every year on Spentomad Gatha, by the Kadmi calendar."
    expect previewed(tab) == [on_gatha, "Tuesday 13 July 2027"]
    tab.click(form.button())
    expect saved(mistry) == [on_gatha]
  })
}

test "a monthly day that was emptied comes back with its calendar" with scenarios, test_tabs {
  play(() => {
    tab = open_form(open_temple(), joined("mistry"), each(Form.all))
    tab.type("Date of passing", "2026-07-13")
    tab.click("Pray on it monthly")
    tab.click("Kadmi")
    expect tab.value("Roj (day)") == ""
    tab.click("Shahenshahi")
    expect previewed(tab)
      == ["Every month on Roj Ardibehesht, by the Shahenshahi calendar.", "Monday 15 March 2027"]
  })
}

// ## Any order of entries

const calendar_names = ["Shahenshahi", "Kadmi"]

// The last two were Gatha days, by the Kadmi and by the Shahenshahi.
const passings = ["1998-03-01", "1998-01-03", "2026-07-13", "2026-08-12"]

const how_often_labels = ["Every month", "Every year", "On a Gatha day"]
const day_labels = ["Roj (day)", "Mah (month)", "Gatha day"]

type Either = Int where 0 <= it <= 1
type OfThree = Int where 0 <= it <= 2
type Passing = Int where 0 <= it < passings.size
type Button = monthly | yearly

type Step =
  | choose_calendar(Either)
  | enter_date(Passing)
  | empty_date
  | press(Button)
  | choose_how_often(OfThree)
  | choose_day(field: OfThree)
  | enter_the_rest
  | office_corrects(calendar: Either)

// What the family has done. `pressed` lasts until it changes the day by hand.
data PlainForm {
  new_years: List<Date>,
  calendar: Either = 0,
  passing: Date? = none,
  pressed: Button? = none,
}

// How many days of the temple's year came before the passing.
fn PlainForm.position(self) -> Int? {
  time.days_between(@new_years[@calendar], try @passing).floor_mod(365)
}

// What the day's fields have to show, if it's the passing that decides.
fn PlainForm.day(self) -> List<Text>? {
  position = try @position()
  match (try @pressed, position < 360) {
    (:monthly, true) => ["Every month", Roj.all[position % 30].name]
    (:monthly, false) => ["Every month", ""]
    (:yearly, true) => ["Every year", Roj.all[position % 30].name, Mah.all[position / 30].name]
    (:yearly, false) => ["On a Gatha day", Gatha.all[position - 360].name]
  }
}

fn day_shown(tab: BrowserTab) -> List<Text> {
  how_often = how_often_labels.filter(it => tab.is_checked(it)).map(it => Text(it))
  how_often + day_labels.filter(it => tab.is_visible(role(:field, it))).map(it => tab.value(it))
}

test "the day agrees with the passing that it was taken from, and otherwise only changes by hand" (
  form: Form,
  first: (Passing, Button),
  steps: [Step; 12],
) with scenarios, test_tabs {
  set_time_limit(5m)
  play(() => {
    temple = open_temple()
    tab = open_form(temple, joined("mistry"), form)
    var plain = PlainForm { new_years: [date("2026-08-15"), date("2026-07-16")] }
    opening: List<Step> = [:enter_date(first.0), :press(first.1)]
    for step in opening + steps {
      before = day_shown(tab)
      take_step(temple, tab, edit plain, step)
      if step is :choose_how_often(_) | :choose_day(_) { continue }
      expect day_shown(tab) == (plain.day() else before)
    }
  })
}

// A step does nothing if the form doesn't offer it.
fn take_step(temple: Temple, tab: BrowserTab, edit plain: PlainForm, step: Step) {
  match step {
    :choose_calendar(calendar) => {
      tab.click(calendar_names[calendar])
      plain.calendar = calendar
    }
    :enter_date(passing) => {
      tab.type("Date of passing", passings[passing])
      plain.passing = date(passings[passing])
    }
    :empty_date => {
      tab.type("Date of passing", "")
      plain.passing = none
    }
    :press(button) => {
      position = plain.position() else return
      if button is :monthly and position >= 360 { return }
      tab.click("Pray on it {button.name}")
      plain.pressed = button
    }
    :choose_how_often(choice) => {
      if tab.is_checked(how_often_labels[choice]) { return }
      tab.click(how_often_labels[choice])
      plain.pressed = none
    }
    :choose_day(field) => {
      label = day_labels[field]
      if not tab.is_visible(role(:field, label)) { return }
      choices = [("ram", "bahman"), ("tir", "dae"), ("ahunavad", "ushtavad")][field]
      tab.type(label, if tab.value(label) == choices.0 { choices.1 } else { choices.0 })
      plain.pressed = none
    }
    :enter_the_rest => {
      tab.type("Ceremony", "Jashan")
      tab.click("Ushahin")
    }
    :office_corrects(calendar) => {
      (was, now) = (plain.new_years[calendar], dates.plus_days(plain.new_years[calendar], 1))
      id = if calendar == 0 { temple.shahenshahi } else { temple.kadmi }
      _ = temple.office.send(correcting(id, calendar_names[calendar], "{was}", "{now}"))
      plain.new_years[calendar] = now
      wait(15s)  // The open form hears of it.
    }
  }
}
