#!/usr/bin/env python3
"""Checks that ten times as many long-settled citations don't make the list much slower.

It takes a few minutes, and needs an empty database. After `stet build`, run:

    DATA=$(mktemp -d) PROGRAM=tmp/main URL=http://127.0.0.1:8080 kit/bin/with-database slow/settled_years.py
"""
import pathlib
import sys
import time

sys.path.insert(0, str(pathlib.Path(__file__).resolve().parents[1] / "test"))
from country import MINES, VISITS, load_records, set_policy
from harness import call, hire, run_sql, serving

SETTLED = 10 * VISITS

# Every third was appealed, and upheld two months later.
HISTORY = f"""
insert into entry select 2e7 + n, 'citation', 1, now(), current_date from generate_series(1, {SETTLED}) n;
analyze entry;
insert into citation select 2e7 + n, 'S' || n, 4e6 + 1, 1e6 + 1 + n % {MINES}, 'Dust', day, day, day + 30
  from (select n, current_date - 2400 + n / 1100 as day from generate_series(1, {SETTLED}) n) settled;
analyze citation;
create temp table step as select 2 * id + k as id, id as citation_id, (array['filed', 'upheld'])[k + 1] as action,
  issued_on + 60 * k as day from citation, generate_series(0, 1) k where id > 2e7 and id % 3 = 0;
insert into entry select id, 'appeal_step', 1, now(), current_date from step;
analyze entry;
insert into appeal_step select *, 'Disputed' from step order by id;
vacuum analyze citation, appeal_step;
update ledger set last_id = (select max(id) from entry);
"""


# Postgres may change a statement's plan after five runs on one connection, so this asks many times.
def list_and_seconds(token):
    times = []
    for _ in range(16):
        start = time.monotonic()
        companies = call(token, "/repeat-offenders")["companies"]
        times.append(time.monotonic() - start)
    print(f"{min(times):.2f} to {max(times):.2f} s  /repeat-offenders", flush=True)
    return companies, sum(times)


def check_settled_years():
    supervisor = hire("supervisor")
    set_policy(supervisor, "final_day")
    listed, seconds = list_and_seconds(supervisor)
    run_sql(HISTORY)
    listed_later, seconds_later = list_and_seconds(supervisor)
    assert listed_later == listed
    assert seconds_later < 2 * seconds


with serving():
    load_records()
    check_settled_years()
