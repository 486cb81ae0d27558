#!/usr/bin/env python3
"""Runs the built server on a large country's year of records, with many people writing at once.

It takes a minute or two, and needs an empty database. After `stet build`, run:

    DATA=$(mktemp -d) PROGRAM=tmp/main URL=http://127.0.0.1:8080 kit/bin/with-database slow/national_scale.py
"""
import pathlib
import sys
from concurrent.futures import ThreadPoolExecutor
from datetime import date

sys.path.insert(0, str(pathlib.Path(__file__).resolve().parents[1] / "test"))
from country import COMPANIES, OLD, VISITS, load_records, set_policy
from harness import call, hire, run_sql, serving, timed

# Company 1 is above every mine by many paths, and still has each citation once.
TOP_BY_VIOLATION_DAY = {"company_id": 1, "violations": VISITS * 4 // 5, "under_appeal": VISITS // 5, "hours": VISITS * 8}
TOP_BY_FINAL_DAY = {**TOP_BY_VIOLATION_DAY, "violations": VISITS * 4 // 5 + OLD, "under_appeal": VISITS // 5 + 2 * OLD}

# Four decisions from before the year's visits, each of which listed every company.
DECISION_IDS = [15_000_001, 15_000_002, 15_000_003, 15_000_004]
DECISIONS = f"""
insert into entry select id, 'decision', 1, now(), current_date - 365 from unnest(array{DECISION_IDS}) id;
insert into decision select id, current_date - 365, 'Review' from unnest(array{DECISION_IDS}) id;
insert into listing select decision_id, company.id, 10, 0, 0 from unnest(array{DECISION_IDS}) decision_id, company;
update ledger set last_id = (select max(id) from entry);
"""

# Every tenth citation of the year is withdrawn and reinstated twice. Postgres isn't told to analyze these.
CORRECTIONS = f"""
insert into entry (id, kind, account_id, recorded_at, recorded_on, reason, withdraws, reinstates)
  select 11e6 + turn * {VISITS} + id, 'citation', 1, now(), current_date, 'Mistake',
    case when turn % 2 = 0 then id end, case when turn % 2 = 1 then id end
  from citation, generate_series(0, 3) turn where id < 6e6 and id % 10 = 2;
update ledger set last_id = (select max(id) from entry);
"""


def check_list():
    supervisor = hire("supervisor")
    for count_by, top in [("violation_day", TOP_BY_VIOLATION_DAY), ("final_day", TOP_BY_FINAL_DAY)]:
        set_policy(supervisor, count_by)
        assert timed(supervisor, "/repeat-offenders")["companies"][0] == top


def decide_among_visits():
    """Inspectors go on entering visits while a decision is made, and no id is lost. Returns the decision's."""
    inspector, supervisor = hire("inspector"), hire("supervisor")
    visits = [{"day": "2020-01-01", "hours": 1 + n} for n in range(300)]
    with ThreadPoolExecutor(32) as pool:
        deciding = pool.submit(timed, supervisor, "/decisions", {"reason": "Yearly review"})
        ids = list(pool.map(lambda visit: call(inspector, "/mines/1000001/visits", visit)["id"], visits))
    decision = deciding.result()["id"]
    ids = sorted(ids + [decision])
    assert ids == list(range(ids[0], ids[0] + 301))
    return decision


def check_most_parents():
    timed(hire("registrar"), f"/companies/{COMPANIES}/parents",
          {"parent_ids": [*range(4000, 4100)], "since": "1999-01-01"})


def check_company_reads():
    inspector = hire("inspector")
    assert len(timed(inspector, "/companies/1/hazards")["items"]) == 100
    timed(inspector, "/companies/4000/evidence")


def check_largest_evidence(decision):
    inspector = hire("inspector")
    assert timed(inspector, f"/decisions/{decision}")["companies"][0] == TOP_BY_FINAL_DAY
    evidence = timed(inspector, f"/decisions/{decision}/evidence/1")
    assert evidence["standing"] == TOP_BY_FINAL_DAY
    assert len(evidence["citations"]) == VISITS + 3 * OLD and len(evidence["visits"]) == VISITS


def check_retyped_citation(decision):
    """One citation is withdrawn and entered again. The decision's figures still match its evidence."""
    inspector = hire("inspector")
    mistake = call(inspector, "/citations/5000001")
    timed(hire("appeals_officer"), "/entries/5000001/withdrawal", {"reason": "Wrong mine"})
    timed(inspector, "/visits/4000002/citations", {"number": mistake["number"], "description": "Loose roof"})
    call(inspector, f"/decisions/{decision}/evidence/{mistake['charged_to']['operator_id']}")


def places(page):
    """Each inspection's decision, and which of the mines it's of."""
    return [(item["decision_id"], item["mine"]["id"] - 1_000_000) for item in page["items"]]


def check_inspections():
    supervisor = hire("supervisor")
    today = date.fromisoformat(call(supervisor, "/repeat-offenders")["window"]["last_day"])
    run_sql(DECISIONS)
    for decision in DECISION_IDS:
        timed(supervisor, f"/decisions/{decision}/order", {"hours": 30, "due_by": str(today)})

    # Every order covers every mine. A mine's 13 or 14 visits fill three orders, and part of the last.
    first, last = DECISION_IDS[0], DECISION_IDS[-1]
    mine = timed(supervisor, "/inspections?mine_id=1000001")["items"]
    assert [item["hours_done"] for item in mine] == [30, 30, 30, 13 * 8 - 90]

    page = timed(supervisor, "/inspections")
    assert page["items"][0] == mine[0] and places(page) == [(first, n) for n in range(1, 101)]
    page = timed(supervisor, f"/inspections?company_id=1&after={page['next']}")
    assert places(page) == [(first, n) for n in range(101, 201)]
    assert places(timed(supervisor, "/inspections?status=open")) == [(last, n) for n in range(1, 101)]

    # Nothing has lapsed, so this has to go through every mine.
    assert places(timed(supervisor, "/inspections?status=lapsed")) == []


def check_releases():
    supervisor, first = hire("supervisor"), DECISION_IDS[0]

    # Releasing the company at the top takes its figures for every mine.
    set_policy(supervisor, "final_day", min_violations=2 * VISITS)
    timed(supervisor, f"/decisions/{first}/releases", {"company_id": 1, "reason": "Off the list"})
    assert places(timed(supervisor, "/inspections?company_id=1"))[0] == (first, 1)
    assert timed(supervisor, f"/decisions/{first}/order")["hours"] == 30

    # A full page of releases has the company at the top, so it takes every mine's figures too.
    for company in range(4001, 4100):
        call(supervisor, f"/decisions/{first}/releases", {"company_id": company, "reason": "x" * 5_000})
    set_policy(supervisor, "final_day", min_violations=35)
    listed = {standing["company_id"] for standing in call(supervisor, "/repeat-offenders")["companies"]}
    releases = timed(supervisor, f"/decisions/{first}/releases")["items"]
    assert len(releases) == 100 and {release["listed"] for release in releases} == {True, False}
    assert all(release["listed"] == (release["company_id"] in listed) for release in releases)


def check_reinstatements():
    officer = hire("appeals_officer")
    set_policy(hire("supervisor"), "final_day")
    paths = ["/repeat-offenders", "/companies/40/evidence", "/companies/1/hazards", "/inspections"]

    def replies():
        return [{**timed(officer, path), "as_of": None} for path in paths]

    before = replies()
    run_sql(CORRECTIONS)
    withdrawal = timed(officer, "/entries/5000002/withdrawal", {"reason": "Wrong digit"})["id"]
    timed(officer, "/citations/5000002/reinstatement", {"reason": "x" * 5_000})
    assert replies() == before

    top = timed(officer, f"/repeat-offenders?as_of={withdrawal}")["companies"][0]
    assert top["violations"] == before[0]["companies"][0]["violations"] - 1


# These share one database, and each goes on from the records that the ones before it left.
with serving():
    load_records()
    check_list()
    todays_decision = decide_among_visits()
    check_most_parents()
    check_company_reads()
    check_largest_evidence(todays_decision)
    check_retyped_citation(todays_decision)
    check_inspections()
    check_releases()
    check_reinstatements()
