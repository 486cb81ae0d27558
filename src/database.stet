// The tables, and the settings that large reads of them need. A record has the id of its entry in
// the ledger, and is never updated or deleted.
import server/db
import server/db_rules
import server/idempotency_sql

// Call this before loading many mines' records. After a few runs Postgres would keep one plan for
// any list of mines, which goes through all their years of citations. It would also spend longer
// compiling a statement than running it.
pub fn plan_afresh(edit tx: db.Tx) {
  _ = tx.one<Text>(
    "select set_config('plan_cache_mode', 'force_custom_plan', true) || set_config('jit', 'off', true)"
  )
}

pub type Migrations {}

// At startup the server runs any of these that it hasn't run before. To change a table, add a step
// at the end, and never edit one that has run.
pub Migrations is db.Schema {
  steps = [
    db.app_id("7ea65a2f8ab746a5"),
    idempotency_sql.create_table,
    db.step(
      "create_account",
      """
        create table account (
          id bigserial primary key,
          name text not null,
          role text not null,
          token_hash bytea unique);
        insert into account (name, role) values ('admin', 'admin')
        """,
    ),
    db.step(
      "create_ledger",
      """
        create table ledger (last_id bigint not null);
        insert into ledger values (0);
        create table entry (
          id bigint primary key,
          kind text not null,
          account_id bigint not null references account,
          recorded_at timestamptz not null,
          recorded_on date not null)
        """,
    ),
    db_rules.on_update("entry_is_final", "entry", "false"),
    db_rules.on_delete("entry_is_kept", "entry", "false"),
    db.step(
      "create_company",
      """
        create table company (
          id bigint primary key references entry,
          number text not null unique,
          name text not null)
        """,
    ),
    db_rules.on_update("company_is_final", "company", "false"),
    db_rules.on_delete("company_is_kept", "company", "false"),
    db.step(
      "create_mine",
      """
        create table mine (
          id bigint primary key references entry,
          number text not null unique,
          name text not null);
        create table operator_record (
          id bigint primary key references entry,
          mine_id bigint not null references mine,
          operator_id bigint not null references company,
          since date not null);
        create index on operator_record (mine_id, since, id);
        create index on operator_record (operator_id)
        """,
    ),
    db_rules.on_update("mine_is_final", "mine", "false"),
    db_rules.on_delete("mine_is_kept", "mine", "false"),
    db_rules.on_update("operator_record_is_final", "operator_record", "false"),
    db_rules.on_delete("operator_record_is_kept", "operator_record", "false"),
    db.step(
      "create_parent_record",
      """
        create table parent_record (
          id bigint primary key references entry,
          company_id bigint not null references company,
          parent_ids bigint[] not null,
          since date not null);
        create index on parent_record (company_id, since, id)
        """,
    ),
    db_rules.on_update("parent_record_is_final", "parent_record", "false"),
    db_rules.on_delete("parent_record_is_kept", "parent_record", "false"),
    db.step(
      "create_policy",
      """
        create table policy (
          id bigint primary key references entry,
          since date not null,
          window_days integer not null check (window_days >= 1),
          min_violations bigint not null check (min_violations >= 1),
          min_per_100_hours numeric(9, 2) not null check (min_per_100_hours >= 0),
          appeal_days integer not null check (appeal_days >= 0))
        """,
    ),
    db_rules.on_update("policy_is_final", "policy", "false"),
    db_rules.on_delete("policy_is_kept", "policy", "false"),
    db.step(
      "create_visit",
      """
        create table visit (
          id bigint primary key references entry,
          mine_id bigint not null references mine,
          day date not null,
          hours numeric(7, 2) not null check (hours > 0));
        create index on visit (mine_id, day, id);
        create index on visit (day)
        """,
    ),
    db_rules.on_update("visit_is_final", "visit", "false"),
    db_rules.on_delete("visit_is_kept", "visit", "false"),
    db.step(
      "create_citation",
      """
        create table citation (
          id bigint primary key references entry,
          number text not null unique,
          visit_id bigint not null references visit,
          mine_id bigint not null references mine,
          description text not null,
          occurred_on date not null,
          issued_on date not null,
          appeal_by date not null,
          check (occurred_on <= issued_on and issued_on <= appeal_by));
        create index on citation (mine_id, id);
        create index on citation (occurred_on)
        """,
    ),
    db_rules.on_update("citation_is_final", "citation", "false"),
    db_rules.on_delete("citation_is_kept", "citation", "false"),
    db.step(
      "create_appeal_step",
      """
        create table appeal_step (
          id bigint primary key references entry,
          citation_id bigint not null references citation,
          action text not null check (action in ('filed', 'upheld', 'cancelled')),
          day date not null,
          reason text not null);
        create index on appeal_step (citation_id, id)
        """,
    ),
    db_rules.on_update("appeal_step_is_final", "appeal_step", "false"),
    db_rules.on_delete("appeal_step_is_kept", "appeal_step", "false"),
    db.step(
      "create_fix",
      """
        create table fix (
          id bigint primary key references entry,
          citation_id bigint not null references citation,
          day date not null);
        create index on fix (citation_id)
        """,
    ),
    db_rules.on_update("fix_is_final", "fix", "false"),
    db_rules.on_delete("fix_is_kept", "fix", "false"),
    db.step(
      "create_decision",
      """
        create table decision (
          id bigint primary key references entry,
          day date not null,
          reason text not null);
        create table listing (
          decision_id bigint not null references decision,
          company_id bigint not null references company,
          violations bigint not null,
          under_appeal bigint not null,
          hours numeric(20, 2) not null,
          primary key (decision_id, company_id))
        """,
    ),
    db_rules.on_update("decision_is_final", "decision", "false"),
    db_rules.on_delete("decision_is_kept", "decision", "false"),
    db_rules.on_update("listing_is_final", "listing", "false"),
    db_rules.on_delete("listing_is_kept", "listing", "false"),
    db.step(
      "add_withdrawals",
      """
        alter table entry add column withdraws bigint references entry, add column reason text;
        create unique index withdrawn_once on entry (withdraws) where withdraws is not null
        """,
    ),
    db.step(
      "create_unlisted",
      """
        create table unlisted (
          decision_id bigint not null references decision,
          company_id bigint not null references company,
          violations bigint not null,
          under_appeal bigint not null,
          hours numeric(20, 2) not null,
          primary key (decision_id, company_id))
        """,
    ).ignorable(),
    db_rules.on_update("unlisted_is_final", "unlisted", "false").ignorable(),
    db_rules.on_delete("unlisted_is_kept", "unlisted", "false").ignorable(),
    db.step(
      "first_admin_has_no_stored_token",
      """
        update account set token_hash = null where id = 1;
        alter table account add check (id <> 1 or token_hash is null)
        """,
    ).ignorable(),
    db.step(
      "index_citation_by_number",
      "create index concurrently if not exists citation_by_number on citation (number)",
    ),
    // A withdrawn citation keeps its row, and gives up its number. An older build would count it.
    db.step(
      "free_withdrawn_citation_numbers",
      "alter table citation drop constraint citation_number_key",
    ).block_rollback(),
    // Thresholds that are already on record keep their way of counting. An older build would decide
    // by that way under any thresholds.
    db.step(
      "add_policy_count_by",
      """
        alter table policy add column count_by text not null default 'violation_day'
          check (count_by in ('final_day', 'violation_day'))
        """,
    ).block_rollback(),
    db.step(
      "index_citation_by_deadline",
      "create index concurrently if not exists citation_by_deadline on citation (appeal_by)",
    ),
    db.step(
      "create_order_record",
      """
        create table order_record (
          id bigint primary key references entry,
          decision_id bigint not null references decision,
          hours numeric(7, 2) not null check (hours > 0),
          due_by date not null);
        create index on order_record (decision_id)
        """,
    ),
    db_rules.on_update("order_record_is_final", "order_record", "false"),
    db_rules.on_delete("order_record_is_kept", "order_record", "false"),
    db.step(
      "create_release_record",
      """
        create table release_record (
          id bigint primary key references entry,
          decision_id bigint not null,
          company_id bigint not null,
          since date not null,
          reason text not null,
          foreign key (decision_id, company_id) references listing);
        create index on release_record (decision_id, company_id)
        """,
    ),
    db_rules.on_update("release_record_is_final", "release_record", "false"),
    db_rules.on_delete("release_record_is_kept", "release_record", "false"),
    db.step(
      "index_entry_by_withdraws",
      "create index concurrently if not exists entry_by_withdraws on entry (withdraws) where withdraws is not null",
    ),
    // A citation that's reinstated can be withdrawn again. An older build needs this index to add
    // any entry.
    db.step("allow_repeated_withdrawals", "drop index concurrently if exists withdrawn_once")
      .block_rollback(),
    // An older build would go on leaving a reinstated citation out.
    db.step(
      "add_reinstatements",
      "alter table entry add column reinstates bigint references citation",
    ).block_rollback(),
    db.step(
      "index_entry_by_reinstates",
      "create index concurrently if not exists entry_by_reinstates on entry (reinstates, id) where reinstates is not null",
    ),
  ]
}
