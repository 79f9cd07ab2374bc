// The database as it is today: each table, rule and check, once. The server never runs these steps.
// It runs the migrations in database.stet, and schema.tests fails unless those end up just here. So
// after you add a migration, make the same change in this file.
import server/db
import server/db_rules
import server/idempotency_sql

pub const steps: List<db.Step> = tables + rules + functions + checks

// ## Tables

const tables: List<db.Step> = [
  idempotency_sql.create_table,

  // Changes take turns by locking this table's one row (`access.take_turn`).
  db.step("turn", "create table turn (id integer primary key check (id = 1))"),
  db.step("team", "create table team (id bigserial primary key, name text not null unique)"),

  // No foreign key can use a partial index, so Postgres doesn't take a new token for a new key. If
  // it did, a revocation would wait for every unfinished write that names the account.
  db.step(
    "account",
    """
      create table account (
        id bigserial primary key,
        name text not null,
        role text not null check (role in ('scientist', 'operator', 'planner', 'admin')),
        team_id bigint references team,
        token_hash bytea,
        constraint only_scientists_have_teams check ((role = 'scientist') = (team_id is not null)),
        unique (team_id, id));
      create unique index account_by_token on account (token_hash) where token_hash is not null
      """,
  ),
  db.step(
    "request",
    """
      create table request (
        id bigserial primary key,
        team_id bigint not null references team,
        requested_by bigint not null references account,
        requested_at timestamptz not null default now(),
        title text not null,
        unique (team_id, id))
      """,
  ),

  // A product follows its request to another team, in the same statement. Its waiver stays on it,
  // so that has to say which team gave it. `missing` and `unheard` have the first and the last
  // number of each run.
  db.step(
    "product",
    """
      create table product (
        id bigserial primary key,
        request_id bigint not null,
        team_id bigint not null,
        name text not null,
        usable_percent integer not null check (usable_percent between 1 and 100),
        constraint owned_with_request
          foreign key (team_id, request_id) references request (team_id, id) on update cascade,

        first_packet bigint,
        last_packet bigint,
        overwrite_at timestamptz,
        missing bigint[],
        unheard bigint[],
        missing_count bigint,
        unheard_count bigint,
        span int8range generated always as (
          case when first_packet is not null then int8range(first_packet, last_packet, '[]') end
        ) stored,
        constraint recorded_whole check (num_nulls(first_packet, last_packet, overwrite_at,
          missing, unheard, missing_count, unheard_count) in (0, 7)),
        constraint counts_fit check (0 <= unheard_count and unheard_count <= missing_count
          and missing_count <= last_packet - first_packet + 1),
        constraint one_product_per_packet exclude using gist (span with &&),

        waived_by bigint,
        waiver_team_id bigint,
        is_cleared boolean not null default false,
        is_owed boolean not null generated always as (
          waived_by is null and missing_count is distinct from 0) stored,
        erasure text not null generated always as (case
          when is_cleared then 'cleared'
          when missing_count = 0 or (missing_count > 0 and waiver_team_id = team_id) then 'ready'
          else 'blocked'
        end) stored,
        constraint waived_by_member
          foreign key (waiver_team_id, waived_by) references account (team_id, id) match full,
        constraint cleared_when_done check (not is_cleared
          or (missing is not null and (cardinality(missing) = 0 or waived_by is not null))));

      create index product_by_request on product (request_id, id);
      create index product_by_team on product (team_id, id);
      create index product_by_erasure on product (erasure, id);
      create index product_owed_by_team on product (team_id, id) where is_owed;
      create index product_by_urgency on product (overwrite_at, id)
        where waived_by is null and missing_count > 0
      """,
  ),
  db.step(
    "pass",
    """
      create table pass (
        id bigserial primary key,
        starts_at timestamptz not null,
        capacity bigint not null check (capacity >= 0),
        uplink text not null default 'none' check (uplink in ('none', 'open', 'closed')),
        uplinked_by bigint references account,
        uplinked_at timestamptz,
        uplinked_packets bigint,
        constraint uplinked_whole check (num_nulls(uplinked_by, uplinked_at, uplinked_packets)
          = case when uplink = 'none' then 3 else 0 end),
        constraint uplink_fits check (uplinked_packets <= capacity));
      create index pass_by_time on pass (starts_at, id);
      create index pass_by_uplink on pass (uplink, starts_at, id)
      """,
  ),

  // `packets` has the first and the last number of each run, in rising order.
  db.step(
    "uplink_item",
    """
      create table uplink_item (
        pass_id bigint not null references pass,
        is_repeat boolean not null,
        product_id bigint not null references product,
        overwrite_at timestamptz not null,
        packet_count bigint not null check (packet_count > 0),
        packets bigint[] not null,
        span int8range not null generated always as (
          int8range(packets[1], packets[cardinality(packets)], '[]')) stored,
        primary key (pass_id, is_repeat, product_id));
      create index uplink_item_by_span on uplink_item using gist (span)
      """,
  ),
  db.step(
    "report",
    """
      create table report (
        id bigserial primary key,
        pass_id bigint not null references pass,
        operator_id bigint not null references account,
        submitted_at timestamptz not null default now(),
        new_packets bigint not null,
        duplicate_packets bigint not null,
        unmatched_packets bigint not null,
        damaged_packets bigint not null,
        good int8multirange not null,
        damaged int8multirange not null,
        withdrawn_by bigint references account,
        withdrawn_at timestamptz,
        constraint withdrawn_whole check (num_nulls(withdrawn_by, withdrawn_at) in (0, 2)));
      create index report_by_pass on report (pass_id, id);
      create index report_by_good on report using gist (good);
      create index report_by_damaged on report using gist (damaged)
      """,
  ),
]

// ## Rules for how rows may change

const rules: List<db.Step> = [
  // A request names the scientist who made it, even once it's handed over.
  db_rules.on_insert(
    "requested_by_owner",
    "request",
    "exists (select from account where id = new.requested_by and team_id = new.team_id)",
  ),
  db_rules.on_update("requester_is_kept", "request", "new.requested_by = old.requested_by"),

  // Data is erased on the word of these rows, so no later write can take that word back.
  db_rules.on_delete("product_is_kept", "product", "false"),
  db_rules.on_update(
    "clearance_is_final",
    "product",
    """
      not old.is_cleared or (new.is_cleared
        and new.waived_by is not distinct from old.waived_by
        and new.span = old.span
        and new.overwrite_at = old.overwrite_at)
      """,
  ),
  db_rules.on_insert(
    "waiver_starts_with_owner",
    "product",
    "new.waived_by is null or new.waiver_team_id = new.team_id",
  ),
  db_rules.on_update(
    "only_owner_changes_waiver",
    "product",
    """
      new.waived_by is null or (
        (new.waived_by is not distinct from old.waived_by or (new.waiver_team_id = new.team_id
          and old.waiver_team_id is distinct from new.team_id))
        and (old.waived_by is null or old.span is null or new.span = old.span))
      """,
  ),
  db_rules.on_update(
    "only_owners_waiver_clears",
    "product",
    """
      old.is_cleared or not new.is_cleared
        or new.missing_count = 0 or new.waiver_team_id = new.team_id
      """,
  ),

  // The service reads the clock at some moment between these two, so this never refuses a waiver
  // that it rightly kept.
  db_rules.on_update(
    "reprieve_ends_waiver",
    "product",
    """
      new.waived_by is null or old.overwrite_at is null
        or not (old.overwrite_at <= now() and statement_timestamp() < new.overwrite_at)
      """,
  ),
  db_rules.on_delete("report_is_kept", "report", "false"),
  db_rules.on_update(
    "report_is_only_withdrawn",
    "report",
    """
      old.withdrawn_by is null
        and exists (select from account where id = new.withdrawn_by and role = 'operator')
        and (new.id, new.pass_id, new.operator_id, new.submitted_at, new.good, new.damaged)
          = (old.id, old.pass_id, old.operator_id, old.submitted_at, old.good, old.damaged)
        and (new.new_packets, new.duplicate_packets, new.unmatched_packets, new.damaged_packets)
          = (old.new_packets, old.duplicate_packets, old.unmatched_packets, old.damaged_packets)
      """,
  ),

  // An uplink has been sent to the probe, so all that's left is to close it. An item can't be added
  // later, since the count would then be wrong.
  db_rules.on_update(
    "uplink_is_only_closed",
    "pass",
    """
      old.uplink = 'none' or (new.uplink in (old.uplink, 'closed')
        and (new.id, new.uplinked_by, new.uplinked_at, new.uplinked_packets)
          = (old.id, old.uplinked_by, old.uplinked_at, old.uplinked_packets))
      """,
  ),
  db_rules.on_delete("uplink_is_kept", "pass", "old.uplink = 'none'"),
  db_rules.on_update("uplink_item_is_final", "uplink_item", "false"),
  db_rules.on_delete("uplink_item_is_kept", "uplink_item", "false"),
  db_rules.always(
    "uplink_adds_up",
    "pass",
    """
      coalesce(uplinked_packets, 0)
        = (select coalesce(sum(packet_count), 0) from uplink_item where pass_id = pass.id)
      """,
  ),
]

// ## Functions that the checks and the service share

const functions: List<db.Step> = [
  // About how many runs are worked on at a time, which bounds a call's memory and its pauses
  // between statements. It sizes a withdrawal's stretches, the batches of `check_losses`, and those
  // of candidates.stet and open_uplinks.stet. Tests lower it with `scene.divide_work`.
  db.step(
    "runs_at_once",
    """
      create function runs_at_once() returns bigint language sql stable as 'select 500000'
      """,
  ),

  // `ends` has the first and the last number of each run.
  db.step(
    "packet_set",
    """
      create function packet_set(ends bigint[]) returns int8multirange
      language plpgsql immutable strict as $$ begin
        return (
          select coalesce(range_agg(int8range(low, high, '[]')), int8multirange())
          from (select unnest(ends) as low, unnest(ends[2:]) as high,
            generate_subscripts(ends, 1) as at) as neighbors
          where at % 2 = 1);
      end $$
      """,
  ),

  // Merging takes half as long if no report is cut that needn't be, and its runs are sorted first.
  db.step(
    "standing_good",
    """
      create function part_in(listed int8multirange, wanted int8multirange) returns int8multirange
      language sql immutable as 'select case when listed <@ wanted then listed else listed * wanted end';

      create function standing_good(wanted int8multirange) returns int8multirange
      language plpgsql stable set jit = off as $$ begin
        return (
          select coalesce(range_agg(run), int8multirange()) from (
            select run from (
              select unnest(part_in(good, wanted)) as run
              from report where withdrawn_by is null and good && wanted
            ) as runs order by lower(run)
          ) as rising);
      end $$
      """,
  ),

  // A withdrawal may lie over a whole mission's reports, so it's done and checked a stretch at a
  // time. This divides the products that `listed` touches. Apart from its last product, a stretch
  // has under `runs_at_once` runs in the standing reports that `listed` touches, and a product
  // counts as one. They go by runs and not by packets, since a report that ranges widely is read
  // again for each one.
  db.step(
    "stretches",
    """
      create function stretches(listed int8multirange) returns setof int8range
      language plpgsql stable set jit = off as $$
      declare
        firsts bigint[];
        lasts bigint[];
      begin
        select array_agg(first_packet order by first_packet), array_agg(last_packet order by first_packet)
        into firsts, lasts from product where span && listed;
        if firsts is null then return; end if;

        return query
          with starts (number) as (
            select unnest(firsts)
            union all
            select lower(unnest(good)) from report where withdrawn_by is null and good && listed
            union all
            select lower(unnest(damaged)) from report where withdrawn_by is null and damaged && listed
          ), weights as (
            select width_bucket(number, firsts) as at, count(*) as runs from starts group by 1
          ), places as (
            select at, div(sum(runs) over (order by at) - runs, runs_at_once()) as stretch
            from weights where at > 0
          )
          select int8range(firsts[min(at)], lasts[max(at)], '[]')
          from places group by stretch order by stretch;
      end $$
      """,
  ),
]

// ## Checks of the packets
// These keep a product's `missing` equal to its packets less all that the standing reports list as
// good, and `missing_count` equal to its size, and keep other packets out of an uplink. Each runs
// at the commit, or at `run_checks_now`, and takes the turn in case the writer didn't.
//
// They aren't db_rules, which would copy the arrays into JSON at each write, and so take seconds
// over a large product. They raise codes of their own, which are logged and give a 500, since a
// check_violation would blame the caller with a 400.

const checks: List<db.Step> = [
  db.step(
    "check_missing",
    """
      create function check_missing() returns trigger
      language plpgsql set jit = off as $$
      declare
        saved int8multirange := packet_set(new.missing);
        was int8multirange;
      begin
        if new.missing_count <> (
          select coalesce(sum(upper(run) - lower(run)), 0) from unnest(saved) as run
        ) then
          raise 'product % has the wrong missing_count', new.id using errcode = 'P0101';
        end if;

        if new.span = old.span then
          was := packet_set(old.missing);
          if saved <@ was then
            -- A report may change thousands of products. One that has only gained packets which
            -- the latest standing report lists is accepted without reading the earlier reports.
            -- That it gained all of those is for check_report.
            if was - saved <@ (
              select good from report where withdrawn_by is null order by id desc limit 1
            ) then
              return null;
            end if;
          elsif new.waived_by is not null then
            -- This covers a cleared product too, which has to keep its waiver or be complete.
            raise 'product % lost packets but is waived', new.id using errcode = 'P0104';
          elsif was <@ saved and saved <@ new.span then
            -- It has only lost packets. That it lost all that it should is for check_withdrawal.
            insert into unchecked_loss (packets) values (saved - was);
            return null;
          end if;
        end if;

        perform from turn for update;
        if new.span is null or saved <> multirange(new.span) - standing_good(multirange(new.span))
        then
          raise 'product % disagrees with the reports', new.id using errcode = 'P0102';
        end if;
        return null;
      end $$;

      create constraint trigger check_missing_on_insert after insert on product
      initially deferred for each row when (new.span is not null) execute function check_missing();

      create constraint trigger check_missing_on_update after update on product
      initially deferred for each row
      when ((new.span, new.missing_count, new.missing)
        is distinct from (old.span, old.missing_count, old.missing))
      execute function check_missing()
      """,
  ),

  // A withdrawal may take packets from thousands of products. `check_missing` gathers those packets
  // in this table, so that the reports are read for a batch of them at a time. The first row's
  // trigger empties it, so no row is ever committed. Compressing a large loss would take longer
  // than checking it.
  db.step(
    "check_losses",
    """
      create table unchecked_loss (id bigserial primary key, packets int8multirange not null);
      alter table unchecked_loss alter packets set storage external;

      create function check_losses() returns trigger
      language plpgsql set jit = off set enable_seqscan = off as $$
      declare
        ids bigint[];
        lost int8multirange;
      begin
        if not exists (select from unchecked_loss where id = new.id) then return null; end if;

        perform from turn for update;
        for ids in
          select array_agg(id) from (
            select id, div(sum(runs) over (order by id) - runs, runs_at_once()) as batch
            from unchecked_loss, lateral (select count(*) as runs from unnest(packets)) as weight
          ) as losses group by batch
        loop
          with taken as (delete from unchecked_loss where id = any(ids) returning packets)
          select range_agg(run) into lost from (select unnest(packets) as run from taken) as runs;
          if exists (select from report where withdrawn_by is null and good && lost) then
            raise 'a product lost a packet that a standing report lists' using errcode = 'P0102';
          end if;
        end loop;
        return null;
      end $$;

      create constraint trigger check_losses after insert on unchecked_loss
      initially deferred for each row execute function check_losses()
      """,
  ),

  // This matches products against the whole set, for the reason at `matching.products_touched`.
  db.step(
    "check_report",
    """
      create function check_report() returns trigger
      language plpgsql set jit = off as $$
      declare
        -- Adding nothing unpacks the stored value once, and not once for each run below.
        good int8multirange := new.good + int8multirange();
      begin
        perform from turn for update;
        if exists (
          select from product, unnest(packet_set(missing)) as run
          where missing_count > 0 and span && good and good && run
        ) then
          raise 'report % leaves a good packet missing', new.id using errcode = 'P0103';
        end if;
        return null;
      end $$;

      create constraint trigger check_report after insert on report
      initially deferred for each row execute function check_report()
      """,
  ),
  db.step(
    "check_withdrawal",
    """
      create function check_withdrawal() returns trigger
      language plpgsql set jit = off as $$
      declare
        stretch int8range;
        good int8multirange;
        standing int8multirange;
        counted int8multirange;
      begin
        perform from turn for update;
        for stretch in select stretches(new.good + int8multirange()) loop
          good := new.good * multirange(stretch);
          standing := standing_good(good);

          -- A product's received packets are the gaps between its missing runs. `offset` keeps a
          -- range from being made of two ends that have no gap between them.
          select range_agg(run) * good into counted from (
            select int8range(after + 1, before) as run from product, lateral (
              select unnest((first_packet - 1) || missing) as after,
                unnest(missing || (last_packet + 1)) as before,
                generate_series(0, cardinality(missing)) as at) as neighbors
            where span && good and at % 2 = 0 and after + 1 < before offset 0
          ) as received where run && good and not run <@ standing;

          if not counted <@ standing then
            raise 'report % is withdrawn but still counts', new.id using errcode = 'P0105';
          end if;
        end loop;
        return null;
      end $$;

      create constraint trigger check_withdrawal after update on report
      initially deferred for each row execute function check_withdrawal()
      """,
  ),
  db.step(
    "check_uplink_item",
    """
      create function check_uplink_item() returns trigger language plpgsql set jit = off as $$
      declare
        listed int8multirange := packet_set(new.packets);
      begin
        if new.span <> range_merge(listed) or new.packet_count <> (
          select coalesce(sum(upper(run) - lower(run)), 0) from unnest(listed) as run
        ) then
          raise 'an uplink miscounts product %', new.product_id using errcode = 'P0101';
        end if;

        perform from turn for update;
        if (select listed <@ packet_set(missing) from product where id = new.product_id)
          is not true
        then
          raise 'an uplink lists what product % does not lack', new.product_id
            using errcode = 'P0106';
        end if;
        return null;
      end $$;

      create constraint trigger check_uplink_item after insert on uplink_item
      initially deferred for each row execute function check_uplink_item()
      """,
  ),
]

// Runs the checks that would otherwise wait for the commit. The products' go first, since they
// gather what each has lost, for `check_losses` to check together.
pub fn run_checks_now(edit tx: db.Tx) {
  tx.execute("set constraints check_missing_on_update immediate")
  tx.execute("set constraints all immediate")
}
