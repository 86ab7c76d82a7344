"""Enters 3,000 requests by two calendars, assigns priests, and corrects one calendar. At each stage,
it compares the diary with dates and priests that Python works out for itself. Then it does the
same for a rota of 62 days, on a second server, which has to preview, save and undo it in two
seconds each."""
import collections
import datetime as dt
import http.client
import json
import os
import random
import socket
import subprocess
import sys
import tempfile
import time

REQUESTS = 3000
PRIESTS = 40
NEW_YEARS = {"Shahenshahi": dt.date(2019, 8, 17), "Kadmi": dt.date(2019, 7, 18)}
GEHS = ["havan", "rapithwin", "uzirin", "aiwisruthrem", "ushahin"]
FAMILIES = 200
ROJS = """hormazd bahman ardibehesht shehrevar aspandard khordad amardad dae_pa_adar adar avan khorshed mohor
tir gosh dae_pa_meher meher srosh rashne fravardin behram ram govad dae_pa_din din ashishvangh ashtad asman
zamyad mareshpand aneran""".split()
MAHS = "fravardin ardibehesht khordad tir amardad shehrevar meher avan adar dae bahman aspandard".split()

# Each recurrence as it's sent, and the days of the temple's year on which it falls, counted from 0.
RECURRENCES = [
    ({"monthly": "hormazd"}, range(0, 360, 30)),
    ({"monthly": "adar"}, range(8, 360, 30)),
    ({"monthly": "fravardin"}, range(18, 360, 30)),
    ({"monthly": "aneran"}, range(29, 360, 30)),
    ({"yearly": {"mah": "fravardin", "roj": "hormazd"}}, [0]),
    ({"yearly": {"mah": "avan", "roj": "adar"}}, [218]),
    ({"on_gatha": "vahishtoisht"}, [364]),
]

# These have a leap day, both calendars' Gatha days and new years, and 2100's missing leap day.
MONTHS = ["2096-02-01", "2096-03-01", "2096-06-01", "2096-07-01", "2100-03-01"]

Request = collections.namedtuple("Request", "id calendar positions geh")


class Office:
    """Calls the server as the page would, for the administrator."""

    def __init__(self, port):
        self.connection = http.client.HTTPConnection("127.0.0.1", port, timeout=30)
        self.headers = {"content-type": "application/json", "origin": f"http://127.0.0.1:{port}"}

    def call(self, name, status=200, /, **arguments):
        self.connection.request("POST", f"/_calls/{name}", json.dumps(arguments), self.headers)
        reply = self.connection.getresponse()
        body = reply.read()
        assert reply.status == status, (name, reply.status, body)
        if cookie := reply.getheader("set-cookie"):
            self.headers["cookie"] = cookie.split(";")[0]
        return json.loads(body)

    def timed(self, name, /, **arguments):
        start = time.monotonic()
        result = self.call(name, **arguments)
        self.seconds_taken = time.monotonic() - start
        print(f"{name}: {self.seconds_taken * 1000:.0f} ms")
        return result


class Diary:
    """What the server ought to have, from today on."""

    def __init__(self):
        self.new_years = dict(NEW_YEARS)
        self.requests = []
        self.priests = []  # their ids, in the order of their names
        self.bookings = {}  # a priest's id, by date and request
        self.regulars = {}  # a priest's id, by request
        self.days_away = set()  # each is a priest's id and a date

    def falls_on(self, request, date):
        return (date - self.new_years[request.calendar]).days % 365 in request.positions

    def prayers_on(self, date):
        found = [request for request in self.requests if self.falls_on(request, date)]
        return sorted(found, key=lambda request: GEHS.index(request.geh))

    def lines_on(self, date):
        return [(str(date), it.id, it.geh, self.bookings.get((date, it))) for it in self.prayers_on(date)]

    def share_out(self, days):
        """Returns the date and the request of each prayer that had no priest."""
        periods = collections.defaultdict(set)  # those that a priest has, by his id and the date
        in_range = collections.Counter()

        def give(date, request, priest):
            self.bookings[date, request] = priest
            periods[priest, date].add(request.geh)
            in_range[priest] += 1

        def is_free(date, request, priest):
            return (priest, date) not in self.days_away and request.geh not in periods[priest, date]

        for (date, request), priest in list(self.bookings.items()):
            if date in days:
                give(date, request, priest)

        needed = [(date, it) for date in days for it in self.prayers_on(date) if (date, it) not in self.bookings]
        for date, request in needed:
            if request in self.regulars and is_free(date, request, self.regulars[request]):
                give(date, request, self.regulars[request])

        for date, request in needed:
            free = [priest for priest in self.priests if is_free(date, request, priest)]
            if free and (date, request) not in self.bookings:
                give(date, request, min(free, key=lambda it: (len(periods[it, date]), in_range[it])))

        return needed

    def correct(self, calendar, new_year):
        self.new_years[calendar] = new_year
        self.bookings = {
            (date, request): priest
            for (date, request), priest in self.bookings.items()
            if self.falls_on(request, date)
        }


def lines(prayers):
    return [(it["date"], it["request_id"], it["geh"], (it.get("priest") or {}).get("id")) for it in prayers]


def days_from(first, count):
    return [first + dt.timedelta(days) for days in range(count)]


def set_up(office, diary):
    """Returns each calendar's id, by its name."""
    office.call("account/sign_in", email="office@example.com", password="a-long-password")
    for name, new_year in NEW_YEARS.items():
        office.call("calendars/add", name=name, new_year=str(new_year))
    calendar_ids = {it["name"]: it["id"] for it in office.call("calendars/list")}

    diary.priests = invite(office, "priest", PRIESTS)
    return calendar_ids


def invite(office, role, count):
    """Returns their ids in the order of their names, which is the opposite of the order that they join in."""
    for number in reversed(range(count)):
        office.call("people/invite", name=f"{role} {number:03}", email=f"{role}{number}@example.com", role=role)
    people = sorted(office.call("people/list"), key=lambda person: person["name"])
    return [person["id"] for person in people if person["role"] == role]


def ask(office, diary, calendar_ids, calendar, geh, recurrence, positions, family_id=None):
    request_id = office.call("requests/add", family_id=family_id, details={
        "in_memory_of": f"Ancestor {len(diary.requests)}", "ceremony": "baj", "calendar_id": calendar_ids[calendar],
        "recurrence": recurrence, "geh": geh, "note": "",
    })
    diary.requests.append(Request(request_id, calendar, tuple(positions), geh))
    return diary.requests[-1]


def check_tally(diary, tally):
    expected = diary.lines_on(dt.date.fromisoformat(tally["date"]))
    flagged = sum(line[3] is None for line in expected)
    assert (tally["prayers"], tally["flagged"]) == (len(expected), flagged), (tally, len(expected), flagged)


def compare(office, diary, shared_dates):
    for month in MONTHS:
        for tally in office.timed("diary/page", date=month)["month"]:
            check_tally(diary, tally)

    for date in shared_dates:
        expected = diary.lines_on(date)
        assert lines(office.call("diary/page", date=str(date))["prayers"]) == expected, date
        for priest in diary.priests:
            listed = office.call("duties/list", priest_id=priest, date=str(date))["prayers"]
            assert lines(listed) == [line for line in expected if line[3] == priest], (date, priest)

    # The server goes by the real clock, so ask again if dawn comes between these calls.
    while True:
        today = office.call("calendars/today")
        flagged, outlook = office.timed("diary/flagged"), office.timed("diary/outlook")
        if office.call("calendars/today") == today:
            break

    coming = days_from(dt.date.fromisoformat(today), 30)
    assert lines(flagged) == [line for date in coming for line in diary.lines_on(date) if line[3] is None]
    assert [tally["date"] for tally in outlook] == [str(date) for date in coming]
    for tally in outlook:
        check_tally(diary, tally)


def check_diary(office):
    diary = Diary()
    calendar_ids, first_day = set_up(office, diary), office.call("calendars/today")
    for number in range(REQUESTS):
        calendar, geh = list(NEW_YEARS)[number % 2], GEHS[number % len(GEHS)]
        ask(office, diary, calendar_ids, calendar, geh, *RECURRENCES[number % len(RECURRENCES)])
    compare(office, diary, [])
    assert len(office.timed("request_pages/all")) == REQUESTS

    # One date that's soon, and those around a new year. Each has more prayers than the priests can take.
    today = dt.date.fromisoformat(office.call("calendars/today"))
    soon = next(date for date in days_from(today, 30)[2:] if diary.prayers_on(date))
    shared_dates = [soon] + [date for date in days_from(dt.date(2096, 7, 22), 7) if diary.prayers_on(date)]
    for date in shared_dates:
        office.timed("assignments/fill_day", date=str(date))
        diary.share_out([date])
    compare(office, diary, shared_dates)

    was = {"name": "Shahenshahi", "new_year": str(NEW_YEARS["Shahenshahi"])}
    booked, new_year = len(diary.bookings), dt.date(2024, 8, 16)
    change = {"was": was, "now": {**was, "new_year": str(new_year)}}
    effect = office.timed("corrections/effect", id=calendar_ids["Shahenshahi"], new_year=str(new_year))
    office.timed("corrections/correct", id=calendar_ids["Shahenshahi"], change=change)
    diary.correct("Shahenshahi", new_year)
    # No request has an earlier prayer to repeat, unless dawn has come since they were entered.
    assert effect.pop("repeated") == [] or office.call("calendars/today") != first_day
    assert effect == {"days_later": 1, "released": booked - len(diary.bookings), "missed": []}, effect
    assert 0 < len(diary.bookings) < booked
    compare(office, diary, shared_dates)


def ask_with_regulars(office, diary, calendar_ids, rng):
    """Half of the requests are monthly. Most are in Havan, where there are too few priests on some days."""
    def choose(holder):
        priest = rng.choice(diary.priests)
        office.call("regulars/choose", seen={"holder": holder}, priest_id=priest)
        return priest

    families = invite(office, "family", FAMILIES)
    of_family = {family: choose({"family": family}) for family in families[::2]}
    for number in range(REQUESTS):
        family, mah, roj = rng.choice(families), rng.randrange(12), rng.randrange(30)
        monthly = {"monthly": ROJS[roj]}, range(roj, 360, 30)
        yearly = {"yearly": {"mah": MAHS[mah], "roj": ROJS[roj]}}, [mah * 30 + roj]
        calendar, geh = rng.choice(list(NEW_YEARS)), rng.choice(GEHS + ["havan"] * 8)
        request = ask(office, diary, calendar_ids, calendar, geh, *(monthly if number % 2 else yearly), family)
        if rng.random() < 0.1:
            diary.regulars[request] = choose({"request": request.id})
        elif family in of_family:
            diary.regulars[request] = of_family[family]


def check_rota(office):
    diary, rng = Diary(), random.Random(1)
    ask_with_regulars(office, diary, set_up(office, diary), rng)

    # It begins tomorrow, in case dawn comes meanwhile.
    days = days_from(dt.date.fromisoformat(office.call("calendars/today")), 63)[1:]
    for priest in diary.priests:
        for date in rng.sample(days, 5):
            office.call("absences/add", priest_id=priest, first=str(date))
            diary.days_away.add((priest, date))
    office.call("assignments/fill_day", date=str(days[20]))
    diary.share_out([days[20]])

    dates = {"first": str(days[0]), "last": str(days[-1])}
    preview = office.timed("rota/preview", **dates)
    assert office.seconds_taken < 2
    without_rota = dict(diary.bookings)
    before, needed = collections.Counter(diary.bookings.values()), diary.share_out(days)
    after = collections.Counter(diary.bookings.values())
    shown = lines(line["prayer"] for line in preview["lines"])
    assert shown == [(str(date), it.id, it.geh, diary.bookings.get((date, it))) for date, it in needed]
    loads = [(it["priest"]["id"], it["before"], it["after"]) for it in preview["loads"]]
    assert loads == [(priest, before[priest], after[priest]) for priest in diary.priests]

    assignments = [{"date": date, "request_id": id, "priest_id": priest} for date, id, _, priest in shown]
    # Ten times as many are refused for not being the rota, and not for their size.
    refusal = office.call("rota/save", 400, seen={**dates, "assignments": assignments * 10})
    assert refusal["code"] == "changed_elsewhere", refusal
    outcome = office.timed("rota/save", seen={**dates, "assignments": assignments})
    assert office.seconds_taken < 2
    left = sum(line[3] is None for line in shown)
    assert left > 0 and outcome == {"assigned": len(shown) - left, "left": left}, outcome
    for date in days:
        assert lines(office.call("diary/page", date=str(date))["prayers"]) == diary.lines_on(date), date

    offer = office.timed("rota/undoable")
    assert (offer["first"], offer["last"], offer["would_flag"]) == (*dates.values(), outcome["assigned"]), offer
    assert office.timed("rota/undo", number=offer["number"]) == outcome["assigned"]
    assert office.seconds_taken < 2
    assert office.call("rota/undoable") is None and office.call("rota/preview", **dates) == preview
    diary.bookings = without_rota
    for date in days:
        assert lines(office.call("diary/page", date=str(date))["prayers"]) == diary.lines_on(date), date


def wait_until_open(port):
    for _ in range(300):
        with socket.socket() as probe:
            if probe.connect_ex(("127.0.0.1", port)) == 0:
                return
        time.sleep(0.1)
    sys.exit("The server didn't start.")


def on_new_server(check):
    with socket.socket() as probe:
        probe.bind(("127.0.0.1", 0))
        port = probe.getsockname()[1]

    with tempfile.TemporaryDirectory() as folder:
        settings = {
            "PORT": str(port), "SMTP": "log", "DATA": f"{folder}/data",
            "ADMIN_EMAIL": "office@example.com", "ADMIN_PASSWORD": "a-long-password",
        }
        server = subprocess.Popen([sys.argv[1]], env={**os.environ, **settings}, stderr=subprocess.DEVNULL)
        try:
            wait_until_open(port)
            check(Office(port))
        finally:
            server.terminate()
            server.wait()


on_new_server(check_diary)
on_new_server(check_rota)
