// The tables. `stet test` checks every statement in the program against them.
import server/db
import server/db_rules
import server/idempotency_sql

pub type Migrations {}

// At startup the server runs any of these that it hasn't run before. To change a table, add a step
// at the end, and never edit one that has run. For a rule that spans rows, such as a total, add a
// step from server/db_rules (`stet doc SQL-RULES.checked`).
pub Migrations is db.Schema {
  steps = [
    // Another app has another id, so neither starts on the other's database. Only change it if you
    // copy this project to begin a new app.
    db.app_id("b7cc188f4f9892bd"),
    idempotency_sql.create_table,
    db.step(
      "create_account",
      """
        create table account (
          id bigserial primary key,
          name text not null,
          role text not null,
          token_hash bytea unique);
        insert into account (name, role) values ('admin', 'staff')
        """,
    ),
    // Revisions come from one sequence, so a list that's deleted and loaded again never reuses one.
    db.step(
      "create_policy",
      """
        create sequence policy_revision;
        create table policy (
          domain text primary key,
          record text not null,
          revision bigint not null default nextval('policy_revision'))
        """,
    ),
    db_rules.on_update(
      "change_has_new_revision",
      "policy",
      "new.record = old.record or new.revision > old.revision",
    ),
    // An included list needn't be loaded, so `included` has no foreign key.
    db.step(
      "create_policy_include",
      """
        create table policy_include (
          domain text not null references policy on delete cascade,
          included text not null,
          primary key (domain, included));
        create index policy_include_by_included on policy_include (included, domain)
        """,
    ),
    // `domain` has no foreign key, since a shortened list outlasts the lists that it was made from.
    // `copied` names those, and `copied_revisions` has the revision that each was at.
    db.step(
      "create_shortening",
      """
        create table shortening (
          id bigserial primary key,
          account_id bigint not null references account,
          domain text not null,
          original text not null,
          record text not null,
          max_lookups bigint not null,
          written_out text[] not null,
          copied text[] not null,
          copied_revisions bigint[] not null,
          created_at timestamptz not null default now(),
          check (cardinality(copied) = cardinality(copied_revisions)));
        create index shortening_by_account on shortening (account_id, id)
        """,
    ),
    db_rules.on_insert(
      "shortening_quota",
      "shortening",
      "(select count(*) from shortening where account_id = new.account_id) <= 1000",
      message: "An account can keep 1,000 shortened lists. Delete one first.",
    ),
    // Lists are fetched by their links, so a lost link would give wrong verdicts and hide warnings.
    // Records are saved in one spelling, which is all that this has to read.
    db_rules.always(
      "links_match_record",
      "policy",
      """
        array(select included from policy_include where domain = policy.domain order by 1)
          = array(
            select distinct split_part(term, ':', 2)
            from unnest(string_to_array(regexp_replace(policy.record, ' [-~?]?all.*', ''), ' ')) as term
            where term like '%include:%'
            order by 1)
        """,
    ),
    // src/storage.stet says what a revision, 0 and null each mean here.
    db.step(
      "add_previous_revision",
      """
        alter table policy add column previous_revision bigint;
        alter table policy alter column previous_revision set default 0
        """,
    ),
    // What the list was shortened from, if it's a published one. An older build would leave this in
    // place when the list changes.
    db.step("add_original", "alter table policy add column original text").block_rollback(),
    db.step(
      "index_shortening_by_domain",
      "create index concurrently if not exists shortening_by_domain on shortening (domain, id)",
    ),
    db.step(
      "fill_original",
      """
        update policy set original = published.original
        from (
          select distinct on (domain) domain, shortening.original
          from shortening join policy using (domain, record)
          where shortening.original <> record
          order by domain, id desc) as published
        where policy.domain = published.domain
        """,
    ),
    // Only ADMIN_TOKEN signs in as the admin, so that changing it ends that access.
    db.step(
      "admin_has_no_token",
      """
        update account set token_hash = null where id = 1;
        alter table account add constraint admin_has_no_token check (id <> 1 or token_hash is null)
        """,
    ),
    // A redirect has a link too. An older build can't read a record that has one.
    db_rules.drop("links_match_record").block_rollback(),
    db_rules.always(
      "links_match_includes_and_redirect",
      "policy",
      """
        array(select included from policy_include where domain = policy.domain order by 1)
          = array(
            select distinct split_part(replace(term, '=', ':'), ':', 2)
            from unnest(string_to_array(regexp_replace(policy.record, ' [-~?]?all.*', ''), ' ')) as term
            where term like '%include:%' or term like 'redirect=%'
            order by 1)
        """,
    ),
    // A mail host needn't be loaded, so `mx` has no foreign key.
    db.step(
      "create_host",
      """
        create sequence host_revision;
        create table host (
          name text primary key,
          addresses text[] not null,
          mx text[] not null,
          revision bigint not null default nextval('host_revision'))
        """,
    ),
    db_rules.on_update(
      "changed_host_has_new_revision",
      "host",
      "(new.addresses = old.addresses and new.mx = old.mx) or new.revision > old.revision",
    ),
    // Like `copied` and `copied_revisions`, for hosts.
    db.step(
      "add_copied_hosts",
      """
        alter table shortening
          add column copied_hosts text[] not null default '\{}',
          add column copied_host_revisions bigint[] not null default '\{}',
          add check (cardinality(copied_hosts) = cardinality(copied_host_revisions))
        """,
    ),
    // A host needn't be loaded, so `host` has no foreign key.
    db.step(
      "create_policy_host",
      """
        create table policy_host (
          domain text not null references policy on delete cascade,
          host text not null,
          is_mx boolean not null,
          primary key (domain, host, is_mx));
        create index policy_host_by_host on policy_host (host, is_mx, domain);
        create index host_by_mx on host using gin (mx)
        """,
    ),
    // A lost link would hide a host's warnings.
    db_rules.always(
      "host_links_match_record",
      "policy",
      """
        array(select host || ' ' || is_mx from policy_host where domain = policy.domain order by 1)
          = array(
            select distinct coalesce(substring(term from ':([^/]+)'), policy.domain) || ' ' || (term ~ '^[-~?]?mx')
            from unnest(string_to_array(regexp_replace(policy.record, ' [-~?]?all.*', ''), ' ')) as term
            where term ~ '^[-~?]?(a|mx)([:/]|$)'
            order by 1)
        """,
    ),
    // Or else a list that was shortened from a dropped original would stay fresh.
    db_rules.on_update(
      "changed_original_has_new_revision",
      "policy",
      "new.original is not distinct from old.original or new.revision > old.revision",
    ),
  ]
}
