// The tables, and how accounts are kept.
import server/db
import server/db_group
import server/db_rules
import server/idempotency_sql
import server/members_sql
import server/session_sql

pub const accounts: members_sql.Accounts = members_sql.Accounts {}

pub type Migrations {}

// At startup the server runs any of these that it hasn't run before. To change a table, add a step
// at the end, and never edit one that has run.
pub Migrations is db.Schema {
  steps = [
    db.app_id("19a2397127bb9119"),
    members_sql.create_table,
    session_sql.create_table,
    idempotency_sql.create_table,
    db_group.create_table,
    db.step(
      "create_current_set",
      """
        create table current_set (
          is_only_row boolean primary key default true check (is_only_row),
          version bigint not null,
          candidate_set jsonb not null);
        insert into current_set (version, candidate_set)
        values (0, '\{"hash_mask_length": 30, "candidates": []}')
        """,
    ),
    db.step(
      "create_proposal",
      """
        create table proposal (
          id bigserial primary key,
          title text not null,
          author_id text not null references st_member,
          drafted_at timestamptz not null default now(),
          changes jsonb not null,
          base_version bigint not null,
          before jsonb not null,
          after jsonb not null)
        """,
    ),
    db.step(
      "add_approval",
      """
        alter table proposal
          add column approver_id text references st_member,
          add column approved_at timestamptz,
          add constraint approval_is_whole check ((approver_id is null) = (approved_at is null)),
          add constraint approver_is_not_author check (approver_id <> author_id);
        create unique index one_approval_per_version on proposal (base_version)
          where approver_id is not null
        """,
    ),

    // A proposal's status goes by the version, so not even another program may change the set
    // without it.
    db_rules.on_update(
      "set_changes_by_approval",
      "current_set",
      """
        (new.version = old.version and new.candidate_set = old.candidate_set)
        or (new.version = old.version + 1 and exists (
          select 1 from proposal where base_version = old.version and approver_id is not null))
        """,
    ),
    db.step(
      "create_current_services",
      """
        create table current_services (
          is_only_row boolean primary key default true check (is_only_row),
          services_version bigint not null,
          services_author_id text references st_member,
          services jsonb not null);
        insert into current_services (services_version, services) values (0, '[]')
        """,
    ),

    // The defaults are version 0 of the list, which is what every earlier approval was made under.
    db.step(
      "add_services_at_approval",
      """
        alter table proposal
          add column services_version bigint not null default 0,
          add column services_author_id text references st_member,
          add column services jsonb not null default '[]'
        """,
    ),
    db.step(
      "add_accepted_outage",
      "alter table proposal add column accepted_outage jsonb not null default '[]'",
    ),

    // A copy from before there were services can't look for an outage, so it may only approve until
    // the first list is put.
    db_rules.on_update(
      "approval_keeps_services",
      "proposal",
      """
        old.approver_id is not null or new.approver_id is null
        or new.services_version = (select services_version from current_services)
        """,
    ),
    db.step("add_revision", "alter table proposal add column revision bigint not null default 1"),

    // A copy from before corrections gives no revision, so it may only approve the first.
    db.step(
      "add_reviewed_revision",
      """
        alter table proposal
          add column reviewed_revision bigint,
          add constraint approval_is_of_revision
            check (approver_id is null or coalesce(reviewed_revision, 1) = revision)
        """,
    ),
    db.step(
      "add_services_version_at_draft",
      "alter table proposal add column services_version_at_draft bigint not null default 0",
    ),

    // A copy from before these rules would approve under a later list, or for a disabled author.
    db.step(
      "add_reviewed_services_version",
      "alter table proposal add column reviewed_services_version bigint",
    ),
    db_rules.on_update(
      "approval_is_of_reviewed_list",
      "proposal",
      """
        old.approver_id is not null or new.approver_id is null
        or new.services_version = coalesce(new.reviewed_services_version, new.services_version_at_draft)
        """,
    ),
    db_rules.on_update(
      "approval_has_enabled_author",
      "proposal",
      """
        old.approver_id is not null or new.approver_id is null
        or not (select disabled from st_member where id = new.author_id)
        """,
    ),
  ]
}
