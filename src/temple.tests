// What the scenes share. Each begins on Monday 1 March 2027, in the afternoon in Mumbai. That's Roj
// Fravardin of Mah Meher by the Shahenshahi calendar, and of Mah Avan by the Kadmi.
import calls { ExportCall, Seen }
import server/scenarios { TestClient }
import ../share/dates { date }
import ../share/recurrence { Recurrence }
import ../share/temple_names { Geh }
import ./account { signed_in }
import ./assignments { Assignment }
import ./calendars
import ./requests { Details }

pub data Temple { office: TestClient, shahenshahi: Text, kadmi: Text }

// Signs the administrator in, and enters the two calendars.
pub fn open_temple() -> Temple {
  office = signed_in("admin")
  office.send(Server.calendars.add("Shahenshahi", date("2026-08-15")))
  office.send(Server.calendars.add("Kadmi", date("2026-07-16")))
  temple_for(office)
}

pub fn temple_for(office: TestClient) -> Temple {
  versions = office.send(Server.calendars.list())
  Temple { office, shahenshahi: versions[0].id, kadmi: versions[1].id }
}

// By default it's a monthly Baj in Havan, which next falls on 1 March, 31 March and 30 April.
pub fn Temple.details(
  self,
  name: Str,
  recurrence: Recurrence = :monthly(:fravardin),
  geh: Geh = :havan,
) -> Details {
  Details {
    in_memory_of: name,
    ceremony: :baj,
    calendar_id: @shahenshahi,
    recurrence,
    geh,
    note: "",
  }
}

// Returns the request's id.
pub fn ask(family: TestClient, details: Details) -> Text {
  family.send(Server.requests.add(none, details))
}

// The call that gives a prayer to a priest. `from` is who had it when the administrator looked.
pub fn assigning(request_id: Str, on: Str, priest_id: Str, from: Text? = none) -> ExportCall<()> {
  seen = Assignment { request_id, date: date(on), priest_id: from }
  Server.assignments.assign(Seen.of(seen), priest_id)
}
