// Every helper that the scenes of several files share. `play` alone is in main.tests, since it
// needs `main`. A scene begins on Monday 1 March 2027, in the afternoon in Mumbai. That's Roj
// Fravardin of Mah Meher by the Shahenshahi calendar, and of Mah Avan by the Kadmi. Every helper
// takes a date as "2027-03-01".
//
// A helper whose name ends in "ing" returns a call, as `Server.FILE.NAME(…)` does. A client's
// `send` sends that and returns the result, or fails as it would on the page. `post_call` returns
// the whole reply.
import calls { Edit, ExportCall, Seen }
import test_tabs { BrowserTab }
import time { Date }
import server/scenarios { Checkpoint, TestClient, anonymous, as_user, becomes_true, checkpoint }
import ../share/dates { date }
import ../share/prayer { Assignment, Prayer, assignment_of }
import ../share/recurrence { Recurrence }
import ../share/temple_names { Geh }
import ./account
import ./assignments { Outcome }
import ./calendars
import ./corrections { Entry }
import ./diary
import ./duties
import ./people
import ./regulars { Choice, Holder }
import ./request_pages
import ./requests { Details, Standing }
import ./reset
import ./roles { Role }
import ./rota { Preview, Rota }

// ## The temple

pub data Temple { office: TestClient, shahenshahi: Text, kadmi: Text }

// Signs the administrator in, and enters the two calendars.
pub fn open_temple() -> Temple {
  office = signed_in("admin")
  office.send(Server.calendars.add("Shahenshahi", date("2026-08-15")))
  office.send(Server.calendars.add("Kadmi", date("2026-07-16")))
  temple_for(office)
}

pub fn temple_for(office: TestClient) -> Temple {
  versions = office.send(Server.calendars.list())
  Temple { office, shahenshahi: versions[0].id, kadmi: versions[1].id }
}

pub data BusyDay {
  temple: Temple,
  mistry: TestClient,
  dinshaw: Text,
  jal: Text,
  perin: Text,
  kotwal: Text,
  dastur: Text,
}

// The Mistrys' monthly prayers for Dinshaw and Jal are today in Havan, and the Wadias' for Perin is
// today in Uzirin. The temple has two priests, and nobody has been assigned.
pub fn busy_day() -> BusyDay {
  (temple, mistry) = (open_temple(), joined("mistry"))
  dinshaw = ask(mistry, temple.details("Dinshaw"))
  jal = ask(mistry, temple.details("Jal"))
  perin = ask(joined("wadia"), temple.details("Perin", geh: :uzirin))
  ((_, kotwal), (_, dastur)) = (invited("kotwal", :priest), invited("dastur", :priest))
  BusyDay { temple, mistry, dinshaw, jal, perin, kotwal, dastur }
}

// Adds the Wadias' monthly prayer for Rusi, which is in Havan on 2 March and 1 April.
pub fn ask_for_rusi(busy: BusyDay) -> Text {
  ask(signed_in("wadia"), busy.temple.details("Rusi", :monthly(:behram)))
}

// `name` is the calendar's, and `from` is its new year when the administrator looked.
pub fn correcting(calendar_id: Str, name: Str, from: Str, to: Str) -> ExportCall<Entry> {
  was = Entry { name, new_year: date(from) }
  Server.corrections.correct(calendar_id, Edit.of(was, Entry { ..was, new_year: date(to) }))
}

// ## People

// The settings in `play` add an admin, who is `signed_in("admin")`.
pub fn signed_in(name: Str) -> TestClient {
  signing_in = Server.account.sign_in("{name}@example.com", "a-password")
  as_user(name).with_login(anonymous().post_call(signing_in))
}

pub fn sign_in_by_form(tab: BrowserTab, name: Str, password: Str) {
  tab.type("Email", "{name}@example.com")
  tab.type("Password", password)
  tab.click("Sign in")
}

// Returns someone whom the admin has invited, and their account's id.
pub fn invited(name: Str, role: Role = :family) -> (TestClient, Text) {
  (admin, since) = (signed_in("admin"), checkpoint())
  admin.send(Server.people.invite(name, "{name}@example.com", role))
  anonymous().send(Server.reset.set_password(mailed_code(name, since), "a-password"))
  (signed_in(name), id_of(admin, name))
}

pub fn joined(name: Str) -> TestClient { invited(name).0 }

pub fn id_of(staff: TestClient, name: Str) -> Text {
  everyone = staff.send(Server.people.list())
  copy (everyone.first_where(it => it.email == "{name}@example.com") else panic("not listed")).id
}

// Each mail starts with a link that ends in a code. These are the codes so far, oldest first. `to`
// is how their address begins.
pub fn mailed_codes(since: Checkpoint, to: Str = "") -> List<Text> {
  since.outgoing_calls("MAIL {to}").map(it => Text(it.body.lines()[0].cut('#').1 else never))
}

// Waits for a mail to them, and returns the code in the newest.
pub fn mailed_code(name: Str, since: Checkpoint) -> Text {
  to: Text = "{name.lower_ascii()}@example.com"
  expect becomes_true(20s, () => not mailed_codes(since, to: to).is_empty())
  mailed_codes(since, to: to).last() else never
}

// ## Requests

// By default it's a monthly Baj in Havan, which next falls on 1 March, 31 March and 30 April.
pub fn Temple.details(
  self,
  name: Str,
  recurrence: Recurrence = :monthly(:fravardin),
  geh: Geh = :havan,
) -> Details {
  Details {
    in_memory_of: name,
    ceremony: :baj,
    calendar_id: @shahenshahi,
    recurrence,
    geh,
    note: "",
  }
}

// Returns the request's id.
pub fn ask(family: TestClient, details: Details) -> Text {
  family.send(Server.requests.add(none, details))
}

pub fn standing(family: TestClient, id: Str) -> Standing {
  family.send(Server.request_pages.one(id)).summary.standing
}

// `was` is what the request said when its form was opened.
pub fn changing(id: Str, was: Details, now: Details) -> ExportCall<Details> {
  Server.requests.update(id, Edit.of(was, now))
}

pub fn stopping(seen: Standing) -> ExportCall<()> { Server.requests.stop(Seen.of(seen)) }

pub fn stop_request(family: TestClient, id: Str) { family.send(stopping(standing(family, id))) }

// Returns the id of the request that takes over.
pub fn move_to_behram(family: TestClient, temple: Temple, id: Str) -> Text {
  was = standing(family, id).details
  now = temple.details(was.in_memory_of, :monthly(:behram))
  _ = family.send(changing(id, was, now))
  family.send(Server.request_pages.mine()).last()?.standing.id else never
}

pub fn add_note_to_jal(busy: BusyDay) {
  was = busy.temple.details("Jal")
  _ = busy.mistry.send(changing(busy.jal, was, Details { ..was, note: "Hi" }))
}

pub fn fill_in(tab: BrowserTab, name: Str) {
  tab.type("In memory of", name)
  tab.type("Ceremony", "Satum")
  tab.click("Shahenshahi")
  tab.click("Every month")
  tab.type("Roj (day)", "2. Bahman")
  tab.click("Uzirin")
}

// ## Priests

// The call that gives a prayer to a priest. `from` is who had it when the administrator looked.
pub fn assigning(
  request_id: Str,
  on: Str,
  priest_id: Str,
  from: Text? = none,
) -> ExportCall<Outcome> {
  seen = Assignment { request_id, date: date(on), priest_id: from }
  Server.assignments.assign(Seen.of(seen), priest_id, false)
}

pub fn Temple.assign(self, request_id: Str, on: Str, priest_id: Str, from: Text? = none) {
  _ = @office.send(assigning(request_id, on, priest_id, from: from))
}

pub fn ticking(request_id: Str, on: Str, is_prayed: Bool = true) -> ExportCall<()> {
  Server.duties.set_prayed(request_id, date(on), is_prayed)
}

// The call that chooses a regular priest. `from` is who it was when the administrator looked.
pub fn choosing(holder: Holder, priest_id: Text?, from: Text? = none) -> ExportCall<()> {
  Server.regulars.choose(Seen.of(Choice { holder, priest_id: from }), priest_id)
}

pub fn family_of(temple: Temple, name: Str) -> Holder { :family(id_of(temple.office, name)) }

// ## Rotas

// A preview, and its range.
pub data Viewed { first: Date, last: Date, preview: Preview }

pub fn previewing(first: Str, last: Str) -> ExportCall<Preview> {
  Server.rota.preview(date(first), date(last))
}

pub fn viewed(office: TestClient, first: Str, last: Str) -> Viewed {
  preview = office.send(previewing(first, last))
  Viewed { first: date(first), last: date(last), preview }
}

pub fn Viewed.saving(self) -> ExportCall<Outcome> {
  shown = @preview.lines.map(it => assignment_of(it.prayer))
  Server.rota.save(Seen.of(Rota { first: @first, last: @last, assignments: shown }))
}

// Returns how many prayers it assigned.
pub fn save_rota(office: TestClient, first: Str, last: Str) -> Int {
  office.send(viewed(office, first, last).saving()).assigned
}

// The call that confirming would make, if the confirmation were opened now.
pub fn undoing(office: TestClient) -> ExportCall<Int> {
  Server.rota.undo(office.send(Server.rota.undoable())?.number else never)
}

// The prayers of March and 1 April that have a priest.
pub fn assigned(office: TestClient) -> List<Text> {
  days = ["2027-03-01", "2027-03-02", "2027-03-31", "2027-04-01"]
  listed = days.flat_map(it => office.send(Server.diary.page(date(it))).prayers)
  listed.filter(it => it.priest is not none).map(describe)
}

// As in "31/3 Jal kotwal".
pub fn describe(prayer: Prayer) -> Text {
  "{prayer.date.day}/{prayer.date.month} {prayer.in_memory_of} {prayer.priest?.name else "flagged"}"
}
