"""A large country's year of records, for the scripts that run the built server at that size."""
from harness import call, run_sql

COMPANIES, MINES, VISITS = 5_000, 15_000, 200_000
WITHDRAWN = 40_000
OLD = 3_000  # of each of five kinds

# Each kind of record has its own million ids. The companies make a tree under company 1, in which
# most have two parents. Each visit has a citation, and every fifth of those is under appeal. The
# visits from id 7e6 on came from a faulty import, and are withdrawn.
#
# The citations from id 9e6 on are from before the window. By id % 5, they were 0: never appealed,
# 1: upheld long ago, 2: upheld lately, 3: ruled on by a mistake that's withdrawn, or 4: not ruled on.
RECORDS = f"""
insert into company select n, 'C' || n, 'Company ' || n from generate_series(1, {COMPANIES}) n;
insert into mine select 1e6 + n, 'M' || n, 'Mine ' || n from generate_series(1, {MINES}) n;
insert into parent_record select 2e6 + n, n, array[greatest(n / 10, 1), n / 11 + 1], date '2000-01-01' + n
  from generate_series(2, {COMPANIES}) n;
insert into operator_record select 3e6 + n, 1e6 + 1 + n % {MINES}, 1 + n * 7 % ({COMPANIES} - 1),
  case when n <= {MINES} then date '2020-01-01' else current_date - n % 400 end
  from generate_series(1, 2 * {MINES}) n;
insert into visit select 4e6 + n, 1e6 + 1 + n % {MINES}, current_date - 40 - n % 307, 8
  from generate_series(1, {VISITS}) n;
insert into citation select id + 1e6, 'V' || id, id, mine_id, 'Loose roof', day, day, day + 30 from visit;
insert into appeal_step select id + 1e6, id, 'filed', issued_on, 'Disputed' from citation where id % 5 = 0;
insert into visit select 7e6 + n, 1e6 + 1 + n % {MINES}, current_date - n % 1000, 80
  from generate_series(1, {WITHDRAWN}) n;
insert into citation select 9e6 + n, 'OLD' || n, 4e6 + 1, 1e6 + 1 + n % {MINES}, 'Dust', day, day, day + 30
  from (select n, current_date - 500 - n % 1500 as day from generate_series(1, 5 * {OLD}) n) old;
insert into appeal_step select id + 1e6, id, 'filed', issued_on, 'Disputed' from citation
  where id > 9e6 and id % 5 > 0;
insert into appeal_step select id + 2e6, id, 'upheld',
  case when id % 5 = 2 then current_date - 10 else issued_on + 60 end, 'Proved' from citation
  where id > 9e6 and id % 5 in (1, 2, 3);
"""
KINDS = {"company": "company", "mine": "mine", "parent_record": "parents", "operator_record": "operator",
         "visit": "visit", "citation": "citation", "appeal_step": "appeal_step"}


def load_records():
    # The role may not turn foreign keys off, so the rows wait in temporary tables for their entries.
    script = "".join(f"create temp table {table} (like public.{table});" for table in KINDS) + RECORDS
    for table, kind in KINDS.items():
        script += f"""
            insert into entry select id, '{kind}', 1, now(), current_date from {table};
            analyze entry;
            insert into public.{table} select * from {table};
            analyze public.{table};"""
    script += """
        insert into entry select id + 1e6, 'visit', 1, now(), current_date, id, 'Faulty' from visit where id > 7e6;
        insert into entry select id + 1e6, 'appeal_step', 1, now(), current_date, id, 'Wrong case' from appeal_step
          where action = 'upheld' and id % 5 = 3;
        analyze entry;
        update ledger set last_id = (select max(id) from entry);"""
    run_sql(script)


def set_policy(supervisor, count_by, min_violations=10):
    call(supervisor, "/policies", {"since": "2020-01-01", "window_days": 365, "min_violations": min_violations,
                                   "min_per_100_hours": 9.5, "appeal_days": 30, "count_by": count_by})
