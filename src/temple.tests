// What the scenes share. Each begins on Monday 1 March 2027, in the afternoon in Mumbai. That's Roj
// Fravardin of Mah Meher by the Shahenshahi calendar, and of Mah Avan by the Kadmi.
import calls { ExportCall, Seen }
import server/scenarios { TestClient }
import ../share/dates { date }
import ../share/recurrence { Recurrence }
import ../share/temple_names { Geh }
import ./account { joined, signed_in }
import ./assignments { Assignment, Outcome }
import ./calendars
import ./people { invited }
import ./requests { Details }

pub data Temple { office: TestClient, shahenshahi: Text, kadmi: Text }

// Signs the administrator in, and enters the two calendars.
pub fn open_temple() -> Temple {
  office = signed_in("admin")
  office.send(Server.calendars.add("Shahenshahi", date("2026-08-15")))
  office.send(Server.calendars.add("Kadmi", date("2026-07-16")))
  temple_for(office)
}

pub fn temple_for(office: TestClient) -> Temple {
  versions = office.send(Server.calendars.list())
  Temple { office, shahenshahi: versions[0].id, kadmi: versions[1].id }
}

pub data BusyDay {
  temple: Temple,
  mistry: TestClient,
  dinshaw: Text,
  jal: Text,
  perin: Text,
  kotwal: Text,
  dastur: Text,
}

// The Mistrys' monthly prayers for Dinshaw and Jal are today in Havan, and the Wadias' for Perin is
// today in Uzirin. The temple has two priests, and nobody has been assigned.
pub fn busy_day() -> BusyDay {
  (temple, mistry) = (open_temple(), joined("mistry"))
  dinshaw = ask(mistry, temple.details("Dinshaw"))
  jal = ask(mistry, temple.details("Jal"))
  perin = ask(joined("wadia"), temple.details("Perin", geh: :uzirin))
  ((_, kotwal), (_, dastur)) = (invited("kotwal", :priest), invited("dastur", :priest))
  BusyDay { temple, mistry, dinshaw, jal, perin, kotwal, dastur }
}

// By default it's a monthly Baj in Havan, which next falls on 1 March, 31 March and 30 April.
pub fn Temple.details(
  self,
  name: Str,
  recurrence: Recurrence = :monthly(:fravardin),
  geh: Geh = :havan,
) -> Details {
  Details {
    in_memory_of: name,
    ceremony: :baj,
    calendar_id: @shahenshahi,
    recurrence,
    geh,
    note: "",
  }
}

// Returns the request's id.
pub fn ask(family: TestClient, details: Details) -> Text {
  family.send(Server.requests.add(none, details))
}

// The call that gives a prayer to a priest. `from` is who had it when the administrator looked.
pub fn assigning(
  request_id: Str,
  on: Str,
  priest_id: Str,
  from: Text? = none,
) -> ExportCall<Outcome> {
  seen = Assignment { request_id, date: date(on), priest_id: from }
  Server.assignments.assign(Seen.of(seen), priest_id, false)
}

pub fn Temple.assign(self, request_id: Str, on: Str, priest_id: Str, from: Text? = none) {
  _ = @office.send(assigning(request_id, on, priest_id, from: from))
}
