#!/usr/bin/env python3
"""Runs the built server on companies with very large histories of owners."""
import json
import random
import urllib.error
from datetime import date, timedelta
from functools import partial

from harness import call, hire, run_sql, serving, timed

START = date(2000, 1, 1)
TODAY = date.today()
SOLD, VISITED = TODAY - timedelta(372), TODAY - timedelta(99)

# Any reply has to come within 10 seconds.
answer = partial(timed, limit=10)


def added(token, path, body):
    return answer(token, path, body)["id"]


def refusal(token, path, body):
    """A refusal's status and code, such as "409 ownership_loop"."""
    try:
        reply = answer(token, path, body)
    except urllib.error.HTTPError as error:
        return f"{error.code} {json.load(error).get('code')}"
    raise AssertionError(f"{path} was accepted: {reply}")


class Office:
    def __init__(self):
        self.inspector, self.registrar, self.supervisor = map(hire, ["inspector", "registrar", "supervisor"])
        self.officer = hire("appeals_officer")
        call(self.supervisor, "/policies", {"since": str(START), "window_days": 365, "min_violations": 1,
                                            "min_per_100_hours": 10, "appeal_days": 30})

    def companies(self, count):
        first = self.last_id() + 1
        self.load("company", "company", [f"'C{first + n}', 'Company'" for n in range(count)])
        return list(range(first, first + count))

    def load_parents(self, records):
        self.load("parent_record", "parents",
                  [f"{company}, array{sorted(parents)}::bigint[], date '{since}'" for company, parents, since in records])

    def load(self, table, kind, rows):
        first = self.last_id() + 1
        run_sql(f"""
            insert into entry select id, '{kind}', 1, now(), current_date
              from generate_series({first}, {first + len(rows) - 1}) id;
            analyze entry;
            insert into {table} values {", ".join(f"({first + n}, {row})" for n, row in enumerate(rows))};
            analyze {table};
            update ledger set last_id = (select max(id) from entry);""")

    def last_id(self):
        return call(self.supervisor, "/repeat-offenders?on=2000-01-01")["as_of"]

    def cited_mine(self, operator):
        mine = added(self.registrar, "/mines", {"number": f"M{operator}", "name": "Pit"})
        added(self.registrar, f"/mines/{mine}/operators", {"operator_id": operator, "since": str(START)})
        visit = added(self.inspector, f"/mines/{mine}/visits", {"day": str(VISITED), "hours": 8})
        added(self.inspector, f"/visits/{visit}/citations", {"number": f"V{visit}", "description": "Loose roof"})
        return mine, visit

    def listed(self):
        return {standing["company_id"] for standing in answer(self.supervisor, "/repeat-offenders")["companies"]}


def check_former_owners(office):
    """A has 100 parents, and each of those has had 50 sets of its own."""
    a, b, *others = office.companies(108)
    parents, tops = others[:100], others[100:]
    office.load_parents([(a, parents, START)] + [
        (parent, tops[k % 2:][:5], START + timedelta(182 * k + j)) for j, parent in enumerate(parents) for k in range(50)])
    office.cited_mine(a)

    sale = added(office.registrar, f"/companies/{a}/parents", {"parent_ids": [b], "since": str(SOLD)})
    assert office.listed() == {a, b}
    loop = {"parent_ids": [a], "since": "2010-01-01"}
    assert refusal(office.registrar, f"/companies/{tops[0]}/parents", loop) == "409 ownership_loop"
    added(office.registrar, f"/entries/{sale}/withdrawal", {"reason": "Fell through"})
    assert office.listed() == {a, *parents, *tops[1:]}


# ## Drawn histories
# Each of these returns a company, and records of those above it. Those have no loop.

def drawn_day(rng):
    return START + timedelta(rng.randrange(9000))


def tiers(office, rng):
    """5,000 companies in eight tiers. Each below the top has had ten pairs of parents."""
    levels = [office.companies(625) for _ in range(8)]
    return levels[0][0], [(company, rng.sample(above, 2), drawn_day(rng) if k else START)
                          for level, above in zip(levels, levels[1:]) for company in level for k in range(10)]


def wide(office, rng):
    """100 parents, which each have 100 of their own, out of 3,000."""
    company, *others = office.companies(3101)
    parents, tops = others[:100], others[100:]
    return company, [(company, parents, START)] + [(parent, rng.sample(tops, 100), drawn_day(rng)) for parent in parents]


def restless(office, rng, changes=500):
    """100 parents, which have each had 500 sets of their own."""
    company, *others = office.companies(111)
    parents, tops = others[:100], others[100:]
    return company, [(company, parents, START)] + [
        (parent, rng.sample(tops, 5), drawn_day(rng)) for parent in parents for _ in range(changes)]


def reversed_takeover(office, rng):
    """The company once owned all that are now above it, so only the dates rule out a loop."""
    company, records = restless(office, rng, changes=50)
    above = {parent for _, parents, _ in records for parent in parents}
    return company, [(owner, [company], date(1990, 1, 1)) for owner in above] + [
        (owner, [], START) for owner in above] + records


def check_every_route(office, history):
    """Whatever goes through a mine's owners gets its usual answer in time."""
    print(history.__name__, flush=True)
    company, records = history(office, random.Random(0))
    office.load_parents(records)
    inspector, registrar, officer = office.inspector, office.registrar, office.officer
    mistake = {"reason": "Mistake"}

    mine, visit = office.cited_mine(company)
    office.load("citation", "citation", [
        f"'V{visit}-{n}', {visit}, {mine}, 'Dust', '{VISITED}', '{VISITED}', '{VISITED}'" for n in range(99)])
    above = answer(inspector, f"/mines/{mine}/control")["parent_ids"]
    for path in [f"/mines/{mine}/citations", f"/mines/{mine}/hazards", f"/companies/{above[-1]}/hazards"]:
        assert len(answer(inspector, path)["items"]) == 100

    cited = office.last_id()
    added(officer, f"/entries/{cited}/withdrawal", mistake)
    added(officer, f"/citations/{cited}/reinstatement", mistake)
    assert answer(inspector, f"/citations/{cited}")["charged_to"]["parent_ids"] == above
    assert answer(inspector, f"/companies/{above[-1]}/evidence")["standing"]["violations"] == 100

    [buyer] = office.companies(1)
    sale = added(registrar, f"/mines/{mine}/operators", {"operator_id": buyer, "since": str(SOLD)})
    added(registrar, f"/entries/{sale}/withdrawal", mistake)

    sale = added(registrar, f"/companies/{company}/parents", {"parent_ids": [buyer], "since": str(SOLD)})
    assert office.listed() & {company, buyer, *above} == {company, buyer}
    added(registrar, f"/entries/{sale}/withdrawal", mistake)
    loop = {"parent_ids": [company], "since": str(VISITED)}
    assert refusal(registrar, f"/companies/{above[-1]}/parents", loop) == "409 ownership_loop"
    assert office.listed() & {company, buyer, *above} == {company, *above}


with serving():
    office = Office()
    check_former_owners(office)
    for history in [tiers, wide, restless, reversed_takeover]:
        check_every_route(office, history)
