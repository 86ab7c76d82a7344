import test_tabs { css }
import server/scenarios { anonymous }
import ../share/dates { date }
import ./main { play }
import ./temple { invited, joined, signed_in }

test "an administrator enters a calendar, but not the same one twice" with scenarios, test_tabs {
  play(() => {
    tab = signed_in("admin").open_tab("/calendars")
    for name in ["Kadmi", "kadmi"] {
      tab.type("Name", name)
      tab.type("New year's day", "2026-07-16")
      tab.click("Add calendar")
    }

    expect tab.is_visible("There's already a calendar with that name.")
    expect tab.texts(css(".calendar h2")) == ["Kadmi"]
  })
}

test "nobody else can enter a calendar" with scenarios {
  play(() => {
    adding = Server.calendars.add("Kadmi", date("2026-07-16"))
    expect joined("mistry").send(adding) fails e and e.kind is :forbidden
    expect invited("kotwal", :priest).0.send(adding) fails e and e.kind is :forbidden
    expect anonymous().send(adding) fails e and e.kind is :signed_out
  })
}

test "a calendar shows this year, whichever year's date was entered" with scenarios, test_tabs {
  play(() => {
    office = signed_in("admin")
    office.send(Server.calendars.add("Shahenshahi", date(each("2019-08-17", "2028-08-14"))))
    tab = office.open_tab("/calendars")
    expect tab.is_visible("Today is Roj Fravardin, Mah Meher")
    starts = tab.texts(css(".year dd"))
    expect starts[..2] == ["Sat 15 Aug 2026", "Mon 14 Sep 2026"]
    expect starts[11..] == ["Sun 11 Jul 2027", "Tue 10 Aug 2027", "Sun 15 Aug 2027"]
  })
}
