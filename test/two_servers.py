#!/usr/bin/env python3
"""Runs two servers on one database: a rush of couples, the largest forms, and a death in later years.

They're copies of the built program. Arguments name other cases to run instead, as the scripts in slow/ do.
"""
import concurrent.futures
import datetime
import decimal
import itertools
import json
import os
import subprocess
import sys
import time
import urllib.error
import urllib.request

ADMIN = "the-admin-token-for-this-test"
PORTS = [int(os.environ["PORT"]), int(os.environ["PORT"]) + 1]
numbers = itertools.count(219090001)
slowest = {}


def call(token, method, path, body=None, server=0):
    request = urllib.request.Request(
        f"http://127.0.0.1:{PORTS[server]}{path}",
        method=method,
        data=None if body is None else json.dumps(body).encode(),
        headers={"authorization": f"Bearer {token}", "content-type": "application/json"},
    )
    began = time.monotonic()
    try:
        with urllib.request.urlopen(request, timeout=60) as reply:
            text = reply.read()
    except urllib.error.HTTPError as error:
        raise AssertionError(f"{method} {path}: {error.code} {error.read()}") from None
    slowest[method] = max(slowest.get(method, 0), round(time.monotonic() - began, 3))
    return json.loads(text, parse_float=decimal.Decimal) if text else None


class Employee:
    def __init__(self, name, server=0):
        self.entry = {"name": name, "birth_date": "1985-06-15", "ssn": str(next(numbers))}
        self.id = call(ADMIN, "POST", "/employees", self.entry)["id"]
        self.token = call(ADMIN, "POST", f"/accounts/{self.id}/token")["token"]
        self.server = server
        self.year = 2027

    def call(self, method, path, body=None):
        return call(self.token, method, f"/years/{self.year}/forms/{self.id}{path}", body, self.server)

    def by_staff(self, method, path, body=None):
        return call(ADMIN, method, f"/years/{self.year}/forms/{self.id}{path}", body)

    def list(self, entry, relationship, plans):
        self.call("POST", "/family", {**entry, "relationship": relationship, "health_plans": plans})

    def covered(self, query=""):
        lines = self.call("GET", f"/statement{query}")["health"]
        return [(line["plan_id"], each["name"]) for line in lines for each in line["covered_dependents"]]


def start(port):
    server = subprocess.Popen([os.environ["PROGRAM"]], env={**os.environ, "PORT": str(port), "ADMIN_TOKEN": ADMIN})
    for _ in range(300):
        try:
            urllib.request.urlopen(f"http://127.0.0.1:{port}/healthz").close()
            return server
        except OSError:
            time.sleep(0.1)
    server.kill()
    raise AssertionError("the server didn't start")


def window_until(last):
    """It opened two days ago, and closes this many days from today."""
    day = lambda days: f"{datetime.date.today() + datetime.timedelta(days)}T00:00:00Z"
    return {"opens_at": day(-2), "closes_at": day(last)}


def give_late_number(employee, member_id):
    body = {"ssn": str(next(numbers))}
    call(ADMIN, "PUT", "/years/2027/window", window_until(-1))
    given, again = [employee.call("PATCH", f"/family/{member_id}", body) for _ in range(2)]
    assert given["consequences"][0]["kind"] == "corrected"
    assert again == {"consequences": [], "statement": given["statement"]}
    call(ADMIN, "PUT", "/years/2027/window", window_until(2))


def open_year(year=2027):
    """Offers the most plans that a year can have, and returns the health and life plans' ids."""
    window = window_until(2)
    rules = {"shared_child": "earlier_birthday"}
    call(ADMIN, "POST", "/years", {"year": year, "starts_on": f"{year}-07-01", "window": window, "rules": rules})
    prices = dict.fromkeys(["employee_only", "employee_and_spouse", "employee_and_children", "family"], 10**9)
    health = [{"name": kind, "kind": kind, "monthly_prices": prices} for kind in ["medical", "dental", "vision"]]
    life = [{"name": f"Life {n}", "payout": 10**9, "monthly_price": 10**9} for n in range(47)]
    return (
        [call(ADMIN, "POST", f"/years/{year}/health-plans", plan)["id"] for plan in health],
        [call(ADMIN, "POST", f"/years/{year}/life-plans", plan)["id"] for plan in life],
    )


def count_conflicts():
    count, query = 0, ""
    while True:
        page = call(ADMIN, "GET", f"/years/2027/conflicts{query}")
        count += len(page["items"])
        if not page.get("next"):
            return count
        query = f"?after={page['next']}"


def overturn_a_choice(parents):
    """Staff give a child to each of the first two parents in turn."""
    query = ""
    while True:
        page = call(ADMIN, "GET", f"/years/2027/conflicts{query}")
        for item in page["items"]:
            if [item["conflict"][side]["employee_id"] for side in ["first", "second"]] == [each.id for each in parents[:2]]:
                for parent in parents[:2]:
                    call(ADMIN, "POST", f"/years/2027/conflicts/{item['id']}/resolve", {"cover_with": parent.id})
                return
        query = f"?after={page['next']}"


def most_children(letter):
    """As many as a form can have, under the longest names. Each case has a letter of its own."""
    return [{"name": f"{n:02}" + letter * 98, "birth_date": "2015-04-02"} for n in range(50)]


def fill_forms(parents, children, health, life, starts_on=None):
    """Each parent attaches every child to every health plan, and the first names them all on every life plan.

    With `starts_on`, staff report each child by an event, on the date that it gives for that parent and child.
    """
    for p, parent in enumerate(parents):
        for plan in health:
            parent.call("PUT", f"/health/{plan}", {"dependents": []})
        for n, child in enumerate(children):
            if starts_on:
                member = {**child, "relationship": "child", "health_plans": health}
                parent.by_staff("POST", "/events", {"kind": "new_child", "date": starts_on(p, n), "member": member})
            else:
                parent.list(child, "child", health)

    shares = [{"payee": {"member": n}, "percent": 2} for n in range(1, 51)]
    for plan in life:
        parents[0].call("PUT", f"/life/{plan}", {"beneficiaries": shares})


def rush_of_couples(plan, couples=100):
    """Each couple fills in their forms at the same time, through different servers."""
    pairs = [(Employee(f"Ann {n}", 0), Employee(f"Bo {n}", 1)) for n in range(couples)]

    def fill_in(n, employee, spouse):
        employee.call("PUT", f"/health/{plan}", {"dependents": []})
        employee.list(spouse.entry, "spouse", [plan])
        employee.list({"name": f"Tim {n}", "birth_date": "2015-04-02"}, "child", [plan])

    with concurrent.futures.ThreadPoolExecutor(16) as pool:
        jobs = [pool.submit(fill_in, n, *order) for n, pair in enumerate(pairs) for order in (pair, pair[::-1])]
        for job in jobs:
            job.result()

    for n, (ann, bo) in enumerate(pairs):
        assert ann.covered() + bo.covered() == [(plan, f"Tim {n}")]
    assert count_conflicts() == 3 * couples


def largest_forms(health, life, forms=4):
    """Several full forms list the same people, under the longest names, on every plan."""
    children = most_children("\U00020000")
    parents = [Employee(f"Parent {n}") for n in range(forms)]
    conflicts = count_conflicts()
    fill_forms(parents, children, health, life)

    first = parents[0]
    assert first.call("GET", "/family/1/removal") == first.call("DELETE", "/family/1")
    for line in first.call("GET", "/statement")["life"]:
        assert line["needs_confirmation"] and sum(each["percent"] for each in line["beneficiaries"]) == 100
    first.call("GET", "/history")
    call(ADMIN, "PATCH", f"/employees/{first.id}", {"name": "Parent"})
    overturn_a_choice(parents)
    give_late_number(first, 2)

    covered = [each for parent in parents for each in parent.covered()]
    assert sorted(covered) == [(plan, child["name"]) for plan in health for child in children]
    assert count_conflicts() - conflicts == 50 * forms * (forms - 1) // 2 - (forms - 1)


def death_in_later_years(years=2, forms=2):
    """Full forms list the same people in each later year, and one of those people dies in this one."""
    children = most_children("\U00020002")
    parents = [Employee(f"Early parent {n}") for n in range(forms)]
    first, later = parents[0], range(2028, 2028 + years)
    first.list(children[0], "child", [])
    for year in later:
        health, life = open_year(year)
        for parent in parents:
            parent.year = year
        fill_forms(parents, children, health, life)

    call(ADMIN, "POST", f"/years/2027/forms/{first.id}/events", {"kind": "death", "date": "2027-12-20", "member_id": 1})
    for year in later:
        first.year = parents[1].year = year
        statement = first.call("GET", "/statement")
        assert len(statement["family"]) == 49 and all(line["needs_confirmation"] for line in statement["life"])
        assert [name for _, name in parents[1].covered()] == [children[0]["name"]] * len(health)


def busiest_year(health, life, forms=4):
    """Several full forms list the same people, and between them have an event on nearly every day."""
    children = most_children("\U00020001")
    parents = [Employee(f"Busy parent {n}") for n in range(forms)]
    date = lambda day: str(datetime.date(2027, 7, 1) + datetime.timedelta(day))
    spans = {(p, n): ((n * forms + p) % 182, 182 + (n * 37 + p * 50) % 184) for p in range(forms) for n in range(50)}
    fill_forms(parents, children, health, life, starts_on=lambda p, n: date(spans[p, n][0]))

    first = parents[0]
    for (p, n), (_, last) in spans.items():
        parents[p].by_staff("POST", "/events", {"kind": "death", "date": date(last), "member_id": n + 1})

    first.by_staff("POST", "/events", {"kind": "hire", "date": date(0)})
    assert first.call("GET", "/family/1/removal")["consequences"]
    first.call("DELETE", f"/health/{health[0]}")
    first.call("PUT", f"/health/{health[0]}", {"dependents": list(range(1, 51))})
    first.call("GET", "/history")
    call(ADMIN, "PATCH", f"/employees/{first.id}", {"name": "Busy parent"})
    overturn_a_choice(parents)
    give_late_number(parents[1], 2)  # The first is a new hire, whose window is open.
    for day in range(0, 366, 15):
        covered = [each for parent in parents for each in parent.covered(f"?on={date(day)}")]
        listed = sorted({n for (_, n), (start, last) in spans.items() if start <= day <= last})
        assert sorted(covered) == [(plan, children[n]["name"]) for plan in health for n in listed]

    first.by_staff("DELETE", f"/events/{call(ADMIN, 'GET', '/years/2027/events')['items'][0]['id']}")


def popular_charity(health, donors=1000):
    """Many families name two beneficiaries, one with a number, and have nothing else in common."""
    conflicts = count_conflicts()
    for n in range(donors):
        donor = Employee(f"Donor {n}")
        for plan in health:
            donor.call("PUT", f"/health/{plan}", {"dependents": []})
        for child in ["Tim", "Zoe", "Max"]:
            donor.list({"name": f"{child} Donor {n}", "birth_date": "2015-04-02", "ssn": str(next(numbers))}, "child", health)
        donor.list({"name": "Red Cross", "birth_date": "1881-05-21"}, "other", [])
        donor.list({"name": "Harbor Food Bank", "birth_date": "1981-05-21", "ssn": "219-09-5555"}, "other", [])
        assert len(donor.covered()) == 3 * len(health)
    assert count_conflicts() == conflicts


servers = []
try:
    for port in PORTS:
        servers.append(start(port))
    health, life = open_year()
    cases = {
        "rush": lambda: rush_of_couples(health[0]),
        "largest": lambda: largest_forms(health, life),
        "later": death_in_later_years,
        "events": lambda: busiest_year(health, life),
        "charity": lambda: popular_charity(health),
    }
    for name in sys.argv[1:] or ["rush", "largest", "later"]:
        slowest.clear()
        began = time.monotonic()
        cases[name]()
        print(f"{name}: {time.monotonic() - began:.1f} s, and the slowest calls took {slowest}")
finally:
    for server in servers:
        server.terminate()
        server.wait()
