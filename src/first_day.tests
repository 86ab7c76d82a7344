// The example in README.md, step by step.
import test_tabs { BrowserTab, css, open_tab }
import server/scenarios { becomes_true, checkpoint, day, wait }
import ../share/dates
import ./calendars
import ./main { play }
import ./temple { mailed_code, sign_in_by_form, signed_in }

fn accept_invitation(name: Str, code: Str) -> BrowserTab {
  tab = open_tab("/reset#{code}", browser: name)
  tab.type("Password", "a-password")
  tab.click("Set password")
  tab.click("Sign in with it")
  sign_in_by_form(tab, name, "a-password")
  tab
}

test "a newcomer gets a prayer staffed and prayed, on any day" with scenarios, test_tabs {
  play(() => {
    wait(each(0s, 15h, 365 * day))  // The second is before dawn, and the third is on 29 February.
    (admin, since) = (signed_in("admin"), checkpoint())
    (office, today) = (admin.open_tab("/"), admin.send(Server.calendars.today()))
    expect office.is_visible("Today is {dates.long(today)}")

    office.click("Calendars")
    office.type("Name", "Example")
    office.type("New year's day", "{today}")
    office.click("Add calendar")
    expect office.is_visible("Today is Roj Hormazd, Mah Fravardin")

    office.click("People")
    for (name, role) in [("Mistry", "family"), ("Kotwal", "priest")] {
      office.type("Their name", name)
      office.type("Their email", "{name.lower_ascii()}@example.com")
      office.type("Their role", role)
      office.click("Invite")
    }

    expect office.texts(css(".person .badge")) == ["Invited", "Invited"]

    family = accept_invitation("mistry", mailed_code("mistry", since))
    family.click("Ask for a prayer")
    family.type("In memory of", "Dinshaw")
    family.type("Ceremony", "Baj")
    for choice in ["Example", "Every month", "Havan"] { family.click(choice) }
    family.type("Roj (day)", "1. Hormazd")
    family.click("Add to the diary")
    expect family.texts(css("h1")) == ["Baj for Dinshaw"]
    expect family.texts(css("time"))[0] == dates.with_year(today)
    expect family.texts(css(".badge")) == List.filled(12, Text("Needs a priest"))

    office.click("Needed")
    expect office.texts(css("td .prayer-title")) == ["Baj for Dinshaw"]
    office.click("Assign a priest to Baj for Dinshaw on {dates.short(today)}")
    office.click("Assign Kotwal")
    expect office.is_visible("Every prayer in the next 30 days has a priest.")
    expect becomes_true(15s, () => family.texts(css(".badge"))[0] == "Kotwal")

    accept_invitation("kotwal", mailed_code("kotwal", since)).click("Prayed: Baj for Dinshaw")
    expect becomes_true(15s, () => family.is_visible("Prayed by Kotwal"))
  })
}
