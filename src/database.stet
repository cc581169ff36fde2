// The tables. `stet test` checks every statement in the program against them. The steps are a
// history, and the only rule from server/db_rules that's live is
// `press_date_is_cleared_for_edition`.

import sql
import server/db
import server/db_rules
import server/idempotency_sql
import server/jobs_sql

pub type Migrations {}

// At startup the server runs any of these that it hasn't run before. To change a table, add a step
// at the end, and never edit one that has run. For a rule that spans rows, such as a total, add a
// step from server/db_rules (`stet doc SQL-RULES.checked`).
pub Migrations is db.Schema {
  steps = [
    // Another app has another id, so neither starts on the other's database. Only change it if you
    // copy this project to begin a new app.
    db.app_id("71e3c592a20ae797"),
    idempotency_sql.create_table,
    jobs_sql.create_calls_table,
    db.step(
      "create_account",
      """
        create table account (
          id bigserial primary key,
          name text not null,
          role text not null,
          token_hash bytea unique);
        insert into account (name, role) values ('admin', 'admin')
        """,
    ),
    db.step("create_book", "create table book (id bigserial primary key, title text not null)"),
    db.step(
      "create_holder",
      """
        create table holder (
          id bigserial primary key,
          book_id bigint not null references book,
          name text not null,
          name_key text not null,
          email text not null,
          word_limit bigint not null check (word_limit >= 0),
          line_limit bigint check (line_limit >= 0),
          constraint holder_named_once unique (book_id, name_key));
        create table quotation (
          id bigserial primary key,
          holder_id bigint not null references holder,
          source text not null,
          form text not null,
          text text not null,
          words bigint not null check (words >= 0),
          lines bigint not null check (lines >= 0));
        create index quotation_by_holder on quotation (holder_id, id)
        """,
    ),
    db.step(
      "create_request",
      """
        create table request (
          holder_id bigint not null references holder,
          number bigint not null,
          quotation_ids bigint[] not null,
          status text not null,
          answered_at timestamptz,
          fee numeric(12, 2) check (fee >= 0),
          note text,
          primary key (holder_id, number),
          check ((answered_at is not null) = (status in ('granted', 'refused'))),
          check (fee is null or status = 'granted'));
        create unique index one_pending_request on request (holder_id)
          where status in ('open', 'undeliverable')
        """,
    ),
    db.step(
      "add_request_sent_at",
      "alter table request add column sent_at timestamptz[] not null default '\{}'",
    ),
    db.step(
      "add_press_date",
      "alter table book add column press_date date, add column lifted_press_date date",
    ),
    // Retired. A later step drops this rule, for `press_date_is_cleared_for_edition`.
    db_rules.always("press_date_is_cleared", "book", retired_press_date_rule),
    // Retired. Nothing has used these keys since `retire_name_key`.
    db.step("rekey_holder_names", retired_rekeying).ignorable(),
    // The first admin signs in by ADMIN_TOKEN, and a stored token would outlive a change to that.
    db.step(
      "first_admin_has_no_stored_token",
      """
        update account set token_hash = null where id = 1;
        alter table account add constraint first_admin_has_no_stored_token
          check (id <> 1 or token_hash is null)
        """,
    ).ignorable(),
    // A job that hasn't been tried still has the end of its delay. Any other counts from now.
    db.step(
      "add_request_delay_ends_at",
      """
        alter table request add column delay_ends_at timestamptz not null default now();
        update request set delay_ends_at = job.due_at
        from st_jobs job
        where job.queue = 'letters' and job.owner = request.holder_id::text
          and job.tries = 0 and job.due_at is not null and request.status = 'open'
        """,
    ).ignorable(),
    db.step("add_edition", "alter table book add column edition jsonb"),
    db.step("add_request_rights_asked", "alter table request add column rights_asked jsonb"),
    db.step(
      "add_request_rights_granted",
      """
        alter table request add column rights_granted jsonb, add column credit_line text,
          add constraint only_a_grant_has_rights
            check (status = 'granted' or (rights_granted is null and credit_line is null))
        """,
    ),
    db.step(
      "index_refusals",
      """
        create index concurrently if not exists refusal_by_holder on request (holder_id)
          where status = 'refused'
        """,
    ),
    // This is the live rule on the press date. press.stet keeps it, and the database checks it too,
    // in case a write goes around that. Each quotation of a holder who is over their limit needs a
    // grant that covers the edition, and doesn't cover any rights to it that were refused.
    // Territories are compared by `except`, since `@>` is slow on long lists.
    db_rules.always(
      "press_date_is_cleared_for_edition",
      "book",
      """
        press_date is null or not exists (
          select 1 from holder
          where holder.book_id = book.id
            and (holder.word_limit < (select sum(words) from quotation where holder_id = holder.id)
              or holder.line_limit < (select sum(lines) from quotation where holder_id = holder.id))
            and exists (
              select quotation.id from quotation where quotation.holder_id = holder.id
              except
              select cleared.id from request granted, lateral (
                select unnest(granted.quotation_ids) as id
                except
                select unnest(refused.quotation_ids) from request refused
                where refused.holder_id = holder.id and refused.status = 'refused'
                  and (refused.rights_asked is null
                    or (granted.rights_granted->'print_run' >= refused.rights_asked->'print_run'
                      and granted.rights_granted->'formats' @> (refused.rights_asked->'formats')
                      and (granted.rights_granted->'territories' = '["world"]'
                        or not exists (
                          select jsonb_array_elements_text(refused.rights_asked->'territories')
                          except
                          select jsonb_array_elements_text(granted.rights_granted->'territories')))))
              ) cleared
              where granted.holder_id = holder.id and granted.status = 'granted'
                and (book.edition is null
                  or (granted.rights_granted->'print_run' >= book.edition->'rights'->'print_run'
                    and granted.rights_granted->'formats' @> (book.edition->'rights'->'formats')
                    and (granted.rights_granted->'territories' = '["world"]'
                      or not exists (
                        select jsonb_array_elements_text(book.edition->'rights'->'territories')
                        except
                        select jsonb_array_elements_text(granted.rights_granted->'territories')))))))
        """,
    ),
    db_rules.drop("press_date_is_cleared"),
    // The ledger compares the names themselves. An older build would let any name in twice, so it
    // mustn't start. The column is only kept for one that's still serving.
    db.step(
      "retire_name_key",
      "alter table holder drop constraint holder_named_once, alter column name_key set default ''",
    ).block_rollback(),
  ]
}

// ## Retired steps
//
// Later steps have undone these. They've run, so they have to stay exactly as they are.

// The rule on the press date before books had editions.
const retired_press_date_rule: Literal = """
  press_date is null or not exists (
    select 1 from holder
    where holder.book_id = book.id
      and (holder.word_limit < (select sum(words) from quotation where holder_id = holder.id)
        or holder.line_limit < (select sum(lines) from quotation where holder_id = holder.id))
      and exists (
        select quotation.id from quotation where quotation.holder_id = holder.id
        except (
          select unnest(quotation_ids) from request
          where request.holder_id = holder.id and status = 'granted'
          except
          select unnest(quotation_ids) from request
          where request.holder_id = holder.id and status = 'refused')))
  """

// This made the stored keys of holders' names ignore the characters that are often pasted.
const retired_rekeying: Sql = """
  update holder set name_key = rekeyed.key
  from (
    select distinct on (book_id, key) id, key
    from holder,
      regexp_replace(name_key, '[\\u00ad\\u200b-\\u200f\\u202a-\\u202e\\u2060-\\u206f\\ufeff]', '', 'g') seen,
      translate(seen, '‘’ʼ“”‐‑‒–—', '''''''""-----') typed,
      btrim(regexp_replace(typed, '[\\t-\\r \\u00a0\\u2000-\\u200a\\u202f\\u3000]+', ' ', 'g')) key
    order by book_id, key, name_key = key desc, id
  ) rekeyed
  where holder.id = rekeyed.id and name_key <> rekeyed.key
  """
