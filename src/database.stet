// The tables.
import server/db
import server/db_rules
import server/idempotency_sql

pub type Migrations {}

// At startup the server runs any of these that it hasn't run before. To change a table, add a step
// at the end, and never edit one that has run.
pub Migrations is db.Schema {
  steps = [
    // Another app has another id, so neither starts on the other's database.
    db.app_id("419438cb3efd5a10"),
    idempotency_sql.create_table,
    db.step(
      "create_account",
      """
        create table account (
          id bigserial primary key,
          name text not null,
          role text not null,
          token_hash bytea unique);
        insert into account (name, role) values ('admin', 'admin')
        """,
    ),
    db.step(
      "create_change",
      """
        create table change (
          id bigserial primary key,
          status text not null,
          note text not null,
          steps jsonb not null,
          author_id bigint not null references account,
          created_at timestamptz not null default now())
        """,
    ),

    // These tables hold only what's in force. page_heir and page_address follow from step. They let
    // a request find its part of the history, and the database refuse a shared address by itself.
    db.step(
      "create_history",
      """
        create extension if not exists btree_gist;

        create table step (
          change_id bigint not null references change,
          page text,
          body jsonb not null);
        create index step_by_page on step (page);

        create table page_heir (
          change_id bigint not null references change,
          page text not null,
          heir text not null);
        create index page_heir_by_page on page_heir (page);
        create index page_heir_by_heir on page_heir (heir);

        create table page_address (
          page text not null,
          address text not null,
          from_day date not null,
          until_day date check (until_day > from_day),
          primary key (page, from_day),
          constraint one_page_at_an_address
            exclude using gist (address with =, daterange(from_day, until_day) with &&));
        create index page_address_by_address on page_address (address)
        """,
    ),
    db.step(
      "add_sections",
      """
        alter table step add column section text, add column anchor text;
        create index step_by_section on step (section)
        """,
    ),
    db.step(
      "create_link",
      """
        create table link (
          id bigserial primary key,
          source text not null,
          address text not null,
          anchor text,
          cited_on date not null,
          author_id bigint not null references account);
        create index link_by_address on link (address)
        """,
    ),
    db.step(
      "add_restructurings",
      """
        alter table change
          add column scheduled_on date,
          add column approved_by bigint references account;
        create index change_by_status on change (status, id)
        """,
    ),
    db.step(
      "add_withdrawals",
      """
        alter table change add column withdrawn_by bigint references account;
        create index step_by_change on step (change_id);
        create index page_heir_by_change on page_heir (change_id)
        """,
    ),
    db.step(
      "add_choices",
      """
        alter table link
          add column chosen_page text,
          add column chosen_on date,
          add column chosen_by bigint references account,
          add constraint choice_is_whole check (num_nulls(chosen_page, chosen_on, chosen_by) in (0, 3))
        """,
    ),

    // A proof can't see what a statement does, so the database checks these itself.
    db.step(
      "check_statuses",
      """
        alter table change add constraint plan_needs_approval check (case status
          when 'recorded' then scheduled_on is null and approved_by is null
          when 'proposed' then scheduled_on is not null and approved_by is null
          when 'approved' then scheduled_on is not null and approved_by is not null
          else status = 'withdrawn' end)
        """,
    ),
    db_rules.always(
      "has_steps_just_when_in_force",
      "change",
      """
        (status in ('recorded', 'approved')) = exists (select 1 from step where change_id = change.id)
        """,
    ),
    db.step(
      "index_change_by_steps",
      "create index concurrently if not exists change_by_steps on change using gin (steps jsonb_path_ops)",
    ),

    // The first admin's only token is ADMIN_TOKEN, so that changing it shuts out whoever had it.
    db.step(
      "check_first_admin",
      """
        update account set token_hash = null where id = 1;
        alter table account add constraint first_admin_has_one_token check (id <> 1 or token_hash is null)
        """,
    ),
    db.step(
      "index_addresses_by_bytes",
      """
        create index concurrently if not exists page_address_by_bytes
          on page_address (address collate "C")
        """,
    ),

    // No anchor is empty, so '' can stand for none in the index, where two nulls wouldn't clash.
    db.step(
      "create_place_choice",
      """
        create table place_choice (
          address text not null,
          anchor text,
          chosen_page text not null,
          chosen_on date not null,
          chosen_by bigint not null references account);
        create unique index one_choice_for_a_place on place_choice (address, coalesce(anchor, ''))
        """,
    ),

    // Statements compare these anchors as text, so they have to be spelled as an Anchor is. Those
    // in JSON are respelled as they're read. A build that escapes / and ? wouldn't find these, so
    // it can't start, and one that's still running can't save its spelling.
    db.step(
      "respell_step_anchors",
      """
        alter table step add constraint anchor_has_one_spelling check (anchor !~ '%[23]F') not valid;
        update step set anchor = replace(replace(anchor, '%2F', '/'), '%3F', '?') where anchor ~ '%[23]F'
        """,
    ).block_rollback(),
    db.step(
      "respell_link_anchors",
      """
        alter table link add constraint anchor_has_one_spelling check (anchor !~ '%[23]F') not valid;
        update link set anchor = replace(replace(anchor, '%2F', '/'), '%3F', '?') where anchor ~ '%[23]F'
        """,
    ).block_rollback(),
    db.step(
      "respell_place_choice_anchors",
      """
        alter table place_choice add constraint anchor_has_one_spelling check (anchor !~ '%[23]F') not valid;
        update place_choice set anchor = replace(replace(anchor, '%2F', '/'), '%3F', '?') where anchor ~ '%[23]F'
        """,
    ).block_rollback(),
  ]
}
