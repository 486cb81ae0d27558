#!/usr/bin/env python3
"""Runs the built server on companies with very large histories of owners."""
import json
import time
import urllib.error
from datetime import date, timedelta

from national_scale import call, hire, run_sql, serving

LIMIT = 10  # seconds, for any reply
START = date(2000, 1, 1)
TODAY = date.today()
SOLD, VISITED = TODAY - timedelta(372), TODAY - timedelta(99)


def answer(token, path, body=None):
    """The reply, or a refusal's status and code."""
    start = time.monotonic()
    try:
        reply = call(token, path, body)
    except urllib.error.HTTPError as refusal:
        reply = f"{refusal.code} {json.load(refusal).get('code')}"
    seconds = time.monotonic() - start
    print(f"{seconds:6.2f} s  {path}  {reply if isinstance(reply, str) else ''}", flush=True)
    assert seconds < LIMIT
    return reply


def added(token, path, body):
    reply = answer(token, path, body)
    assert "id" in reply, reply
    return reply["id"]


class Office:
    def __init__(self):
        self.inspector, self.registrar, self.supervisor = map(hire, ["inspector", "registrar", "supervisor"])
        call(self.supervisor, "/policies", {"since": str(START), "window_days": 365, "min_violations": 1,
                                            "min_per_100_hours": 10, "appeal_days": 30})

    def companies(self, count):
        first = self.last_id() + 1
        self.load("company", "company", [f"'C{first + n}', 'Company'" for n in range(count)])
        return list(range(first, first + count))

    def load_parents(self, records):
        self.load("parent_record", "parents",
                  [f"{company}, array{sorted(parents)}::bigint[], date '{since}'" for company, parents, since in records])

    def load(self, table, kind, rows):
        first = self.last_id() + 1
        run_sql(f"""
            insert into entry select id, '{kind}', 1, now(), current_date
              from generate_series({first}, {first + len(rows) - 1}) id;
            analyze entry;
            insert into {table} values {", ".join(f"({first + n}, {row})" for n, row in enumerate(rows))};
            update ledger set last_id = (select max(id) from entry);""")

    def last_id(self):
        return call(self.supervisor, "/repeat-offenders?on=2000-01-01")["as_of"]

    def cited_mine(self, operator):
        mine = added(self.registrar, "/mines", {"number": f"M{operator}", "name": "Pit"})
        added(self.registrar, f"/mines/{mine}/operators", {"operator_id": operator, "since": str(START)})
        visit = added(self.inspector, f"/mines/{mine}/visits", {"day": str(VISITED), "hours": 8})
        added(self.inspector, f"/visits/{visit}/citations", {"number": f"V{visit}", "description": "Loose roof"})
        return mine

    def listed(self):
        return {standing["company_id"] for standing in answer(self.supervisor, "/repeat-offenders")["companies"]}


def check_ticket():
    """A has 100 parents, and each of those has had 50 sets of its own."""
    office = Office()
    a, b, *others = office.companies(108)
    parents, tops = others[:100], others[100:]
    office.load_parents([(a, parents, START)] + [
        (parent, tops[k % 2:][:5], START + timedelta(182 * k + j)) for j, parent in enumerate(parents) for k in range(50)])
    office.cited_mine(a)

    sale = added(office.registrar, f"/companies/{a}/parents", {"parent_ids": [b], "since": str(SOLD)})
    assert office.listed() == {a, b}
    loop = {"parent_ids": [a], "since": "2010-01-01"}
    assert answer(office.registrar, f"/companies/{tops[0]}/parents", loop) == "409 ownership_loop"
    added(office.registrar, f"/entries/{sale}/withdrawal", {"reason": "Fell through"})
    assert office.listed() == {a, *parents, *tops[1:]}


with serving():
    check_ticket()
