import test_tabs { css }
import time
import server/scenarios { anonymous }
import ./account { joined, signed_in }
import ./main { play }
import ./people { invited }

test "an administrator enters a calendar, but not the same one twice" with scenarios, test_tabs {
  play(() => {
    tab = signed_in("admin").open_tab("/calendars")
    for name in ["Kadmi", "kadmi"] {
      tab.type("Name", name)
      tab.type("New year's day", "2026-07-16")
      tab.click("Add calendar")
    }

    expect tab.is_visible("There's already a calendar with that name.")
    expect tab.texts(css(".calendar h2")) == ["Kadmi"]
  })
}

test "nobody else can enter a calendar" with scenarios {
  play(() => {
    adding =
      Server.calendars.add("Kadmi", DiaryDate.of(time.Date.of(2026, 7, 16) else never) else never)
    expect joined("mistry").send(adding) fails e and e.kind is :forbidden
    expect invited("kotwal", :priest).0.send(adding) fails e and e.kind is :forbidden
    expect anonymous().send(adding) fails e and e.kind is :signed_out
  })
}
