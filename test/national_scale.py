#!/usr/bin/env python3
"""Runs the built server on a large country's year of records, with many people writing at once."""
import json
import os
import subprocess
import time
import urllib.error
import urllib.request
from concurrent.futures import ThreadPoolExecutor
from contextlib import contextmanager
from datetime import date

COMPANIES, MINES, VISITS = 5_000, 15_000, 200_000
WITHDRAWN = 40_000
OLD = 3_000  # of each of five kinds
ADMIN_TOKEN = "the-admin-token-for-this-script"

# Each kind of record has its own million ids. The companies make a tree under company 1, in which
# most have two parents. Each visit has a citation, and every fifth of those is under appeal. The
# visits from id 7e6 on came from a faulty import, and are withdrawn.
#
# The citations from id 9e6 on are from before the window. By id % 5, they were 0: never appealed,
# 1: upheld long ago, 2: upheld lately, 3: ruled on by a mistake that's withdrawn, or 4: not ruled on.
RECORDS = f"""
insert into company select n, 'C' || n, 'Company ' || n from generate_series(1, {COMPANIES}) n;
insert into mine select 1e6 + n, 'M' || n, 'Mine ' || n from generate_series(1, {MINES}) n;
insert into parent_record select 2e6 + n, n, array[greatest(n / 10, 1), n / 11 + 1], date '2000-01-01' + n
  from generate_series(2, {COMPANIES}) n;
insert into operator_record select 3e6 + n, 1e6 + 1 + n % {MINES}, 1 + n * 7 % ({COMPANIES} - 1),
  case when n <= {MINES} then date '2020-01-01' else current_date - n % 400 end
  from generate_series(1, 2 * {MINES}) n;
insert into visit select 4e6 + n, 1e6 + 1 + n % {MINES}, current_date - 40 - n % 307, 8
  from generate_series(1, {VISITS}) n;
insert into citation select id + 1e6, 'V' || id, id, mine_id, 'Loose roof', day, day, day + 30 from visit;
insert into appeal_step select id + 1e6, id, 'filed', issued_on, 'Disputed' from citation where id % 5 = 0;
insert into visit select 7e6 + n, 1e6 + 1 + n % {MINES}, current_date - n % 1000, 80
  from generate_series(1, {WITHDRAWN}) n;
insert into citation select 9e6 + n, 'OLD' || n, 4e6 + 1, 1e6 + 1 + n % {MINES}, 'Dust', day, day, day + 30
  from (select n, current_date - 500 - n % 1500 as day from generate_series(1, 5 * {OLD}) n) old;
insert into appeal_step select id + 1e6, id, 'filed', issued_on, 'Disputed' from citation
  where id > 9e6 and id % 5 > 0;
insert into appeal_step select id + 2e6, id, 'upheld',
  case when id % 5 = 2 then current_date - 10 else issued_on + 60 end, 'Proved' from citation
  where id > 9e6 and id % 5 in (1, 2, 3);
"""
KINDS = {"company": "company", "mine": "mine", "parent_record": "parents", "operator_record": "operator",
         "visit": "visit", "citation": "citation", "appeal_step": "appeal_step"}

# Four decisions from before the year's visits, each of which listed every company.
DECISION_IDS = [15_000_001, 15_000_002, 15_000_003, 15_000_004]
DECISIONS = f"""
insert into entry select id, 'decision', 1, now(), current_date - 365 from unnest(array{DECISION_IDS}) id;
insert into decision select id, current_date - 365, 'Review' from unnest(array{DECISION_IDS}) id;
insert into listing select decision_id, company.id, 10, 0, 0 from unnest(array{DECISION_IDS}) decision_id, company;
update ledger set last_id = (select max(id) from entry);
"""

# Every tenth citation of the year is withdrawn and reinstated twice. Postgres isn't told to analyze these.
CORRECTIONS = f"""
insert into entry (id, kind, account_id, recorded_at, recorded_on, reason, withdraws, reinstates)
  select 11e6 + turn * {VISITS} + id, 'citation', 1, now(), current_date, 'Mistake',
    case when turn % 2 = 0 then id end, case when turn % 2 = 1 then id end
  from citation, generate_series(0, 3) turn where id < 6e6 and id % 10 = 2;
update ledger set last_id = (select max(id) from entry);
"""


def load_records():
    # The role may not turn foreign keys off, so the rows wait in temporary tables for their entries.
    script = "".join(f"create temp table {table} (like public.{table});" for table in KINDS) + RECORDS
    for table, kind in KINDS.items():
        script += f"""
            insert into entry select id, '{kind}', 1, now(), current_date from {table};
            analyze entry;
            insert into public.{table} select * from {table};
            analyze public.{table};"""
    script += """
        insert into entry select id + 1e6, 'visit', 1, now(), current_date, id, 'Faulty' from visit where id > 7e6;
        insert into entry select id + 1e6, 'appeal_step', 1, now(), current_date, id, 'Wrong case' from appeal_step
          where action = 'upheld' and id % 5 = 3;
        analyze entry;
        update ledger set last_id = (select max(id) from entry);"""
    run_sql(script)


def run_sql(script):
    subprocess.run(["psql", "-q", "-v", "ON_ERROR_STOP=1", os.environ["DATABASE_URL"]],
                   input=script, text=True, check=True)


def call(token, path, body=None):
    request = urllib.request.Request(
        os.environ["URL"] + path, None if body is None else json.dumps(body).encode(),
        {"Authorization": f"Bearer {token}", "Content-Type": "application/json"})
    with urllib.request.urlopen(request, timeout=120) as reply:
        return json.load(reply)


def timed(token, path, body=None):
    start = time.monotonic()
    reply = call(token, path, body)
    print(f"{time.monotonic() - start:6.2f} s  {path}", flush=True)
    return reply


def wait_until_serving():
    for _ in range(300):
        try:
            return call(ADMIN_TOKEN, "/entries")
        except urllib.error.URLError:
            time.sleep(0.1)
    raise SystemExit("the server didn't start")


def hire(role):
    account = call(ADMIN_TOKEN, "/accounts", {"name": role, "role": role})
    return call(ADMIN_TOKEN, f"/accounts/{account['id']}/token", {})["token"]


def set_policy(supervisor, count_by, min_violations=10):
    call(supervisor, "/policies", {"since": "2020-01-01", "window_days": 365, "min_violations": min_violations,
                                   "min_per_100_hours": 9.5, "appeal_days": 30, "count_by": count_by})


def check():
    inspector, registrar, supervisor = hire("inspector"), hire("registrar"), hire("supervisor")

    # Company 1 is above every mine by many paths, and still has each citation once.
    top = {"company_id": 1, "violations": VISITS * 4 // 5, "under_appeal": VISITS // 5, "hours": VISITS * 8}
    set_policy(supervisor, "violation_day")
    assert timed(inspector, "/repeat-offenders")["companies"][0] == top

    top["violations"] += OLD
    top["under_appeal"] += 2 * OLD
    set_policy(supervisor, "final_day")
    assert timed(inspector, "/repeat-offenders")["companies"][0] == top

    # Inspectors go on entering visits while the decision is made.
    visits = [{"day": "2020-01-01", "hours": 1 + n} for n in range(300)]
    with ThreadPoolExecutor(32) as pool:
        deciding = pool.submit(timed, supervisor, "/decisions", {"reason": "Yearly review"})
        ids = list(pool.map(lambda visit: call(inspector, "/mines/1000001/visits", visit)["id"], visits))
    decision = deciding.result()["id"]
    ids = sorted(ids + [decision])
    assert ids == list(range(ids[0], ids[0] + 301))

    timed(registrar, f"/companies/{COMPANIES}/parents",
          {"parent_ids": [*range(4000, 4100)], "since": "1999-01-01"})
    assert timed(inspector, f"/decisions/{decision}")["companies"][0] == top
    assert len(timed(inspector, "/companies/1/hazards")["items"]) == 100
    timed(inspector, "/companies/4000/evidence")

    evidence = timed(inspector, f"/decisions/{decision}/evidence/1")
    assert evidence["standing"] == top
    assert len(evidence["citations"]) == VISITS + 3 * OLD and len(evidence["visits"]) == VISITS

    # One citation is withdrawn and entered again. The decision's figures still match its evidence.
    mistake = call(inspector, "/citations/5000001")
    timed(hire("appeals_officer"), "/entries/5000001/withdrawal", {"reason": "Wrong mine"})
    timed(inspector, "/visits/4000002/citations", {"number": mistake["number"], "description": "Loose roof"})
    call(inspector, f"/decisions/{decision}/evidence/{mistake['charged_to']['operator_id']}")


def check_inspections():
    supervisor = hire("supervisor")
    today = date.fromisoformat(call(supervisor, "/repeat-offenders")["window"]["last_day"])
    run_sql(DECISIONS)
    for decision in DECISION_IDS:
        timed(supervisor, f"/decisions/{decision}/order", {"hours": 30, "due_by": str(today)})

    # Every order covers every mine. A mine's 13 or 14 visits fill three orders, and part of the last.
    first, last = DECISION_IDS[0], DECISION_IDS[-1]
    mine = timed(supervisor, "/inspections?mine_id=1000001")["items"]
    assert [item["hours_done"] for item in mine] == [30, 30, 30, 13 * 8 - 90]

    def places(page):
        return [(item["decision_id"], item["mine"]["id"] - 1_000_000) for item in page["items"]]

    page = timed(supervisor, "/inspections")
    assert page["items"][0] == mine[0] and places(page) == [(first, n) for n in range(1, 101)]
    page = timed(supervisor, f"/inspections?company_id=1&after={page['next']}")
    assert places(page) == [(first, n) for n in range(101, 201)]
    assert places(timed(supervisor, "/inspections?status=open")) == [(last, n) for n in range(1, 101)]

    # Nothing has lapsed, so this has to go through every mine.
    assert places(timed(supervisor, "/inspections?status=lapsed")) == []

    # Releasing the company at the top takes its figures for every mine.
    set_policy(supervisor, "final_day", min_violations=2 * VISITS)
    timed(supervisor, f"/decisions/{first}/releases", {"company_id": 1, "reason": "Off the list"})
    assert places(timed(supervisor, "/inspections?company_id=1"))[0] == (first, 1)
    assert timed(supervisor, f"/decisions/{first}/order")["hours"] == 30

    # A full page of releases has the company at the top, so it takes every mine's figures too.
    for company in range(4001, 4100):
        call(supervisor, f"/decisions/{first}/releases", {"company_id": company, "reason": "x" * 5_000})
    set_policy(supervisor, "final_day", min_violations=35)
    listed = {standing["company_id"] for standing in call(supervisor, "/repeat-offenders")["companies"]}
    releases = timed(supervisor, f"/decisions/{first}/releases")["items"]
    assert len(releases) == 100 and {release["listed"] for release in releases} == {True, False}
    assert all(release["listed"] == (release["company_id"] in listed) for release in releases)


def check_reinstatements():
    officer = hire("appeals_officer")
    set_policy(hire("supervisor"), "final_day")
    paths = ["/repeat-offenders", "/companies/40/evidence", "/companies/1/hazards", "/inspections"]

    def replies():
        return [{**timed(officer, path), "as_of": None} for path in paths]

    before = replies()
    run_sql(CORRECTIONS)
    withdrawal = timed(officer, "/entries/5000002/withdrawal", {"reason": "Wrong digit"})["id"]
    timed(officer, "/citations/5000002/reinstatement", {"reason": "x" * 5_000})
    assert replies() == before

    top = timed(officer, f"/repeat-offenders?as_of={withdrawal}")["companies"][0]
    assert top["violations"] == before[0]["companies"][0]["violations"] - 1


@contextmanager
def serving():
    # Postgres gets the least working memory that it allows. So a statement that's only fast while its
    # rows fit in that fails here, and not after years of records.
    url = os.environ["DATABASE_URL"]
    url += ("&" if "?" in url else "?") + "options=-c%20work_mem%3D64kB"
    server = subprocess.Popen([os.environ["PROGRAM"]],
                              env={**os.environ, "ADMIN_TOKEN": ADMIN_TOKEN, "DATABASE_URL": url})
    try:
        wait_until_serving()
        yield
    finally:
        server.terminate()
        server.wait()


def with_server(*scenes):
    with serving():
        load_records()
        for scene in scenes:
            scene()


if __name__ == "__main__":
    with_server(check, check_inspections, check_reinstatements)
