// The database's history. To see what holds today, and why, read schema.stet instead. A comment
// here names each definition that a later step has replaced or dropped.
import server/db
import server/db_rules
import server/idempotency_sql

pub type Migrations {}

// At startup the server runs any of these that it hasn't run before. To change a table, add a step
// at the end and make the same change in schema.stet. Never edit a step that has run.
pub Migrations is db.Schema {
  steps = [
    db.app_id("b2c67b398371e77f"),
    idempotency_sql.create_table,
    db.step(
      "create_team",
      "create table team (id bigserial primary key, name text not null unique)",
    ),

    // `token_is_not_a_key` replaces the unique constraint on `token_hash`.
    db.step(
      "create_account",
      """
        create table account (
          id bigserial primary key,
          name text not null,
          role text not null check (role in ('scientist', 'operator', 'planner', 'admin')),
          team_id bigint references team,
          token_hash bytea unique,
          constraint only_scientists_have_teams check ((role = 'scientist') = (team_id is not null)),
          unique (team_id, id));
        insert into account (name, role) values ('admin', 'admin')
        """,
    ),

    // `products_follow_their_request` replaces both of the foreign keys that have two columns.
    db.step(
      "create_request",
      """
        create table request (
          id bigserial primary key,
          team_id bigint not null references team,
          requested_by bigint not null,
          requested_at timestamptz not null default now(),
          title text not null,
          foreign key (team_id, requested_by) references account (team_id, id),
          unique (team_id, id));
        create table product (
          id bigserial primary key,
          request_id bigint not null,
          team_id bigint not null,
          name text not null,
          usable_percent integer not null check (usable_percent between 1 and 100),
          foreign key (team_id, request_id) references request (team_id, id));
        create index product_by_request on product (request_id, id);
        create index product_by_team on product (team_id, id)
        """,
    ),
    db.step(
      "add_recording",
      """
        create table turn (id integer primary key check (id = 1));
        insert into turn values (1);
        alter table product
          add first_packet bigint,
          add last_packet bigint,
          add overwrite_at timestamptz,
          add missing bigint[],
          add unheard bigint[],
          add missing_count bigint,
          add unheard_count bigint,
          add span int8range generated always as (
            case when first_packet is not null then int8range(first_packet, last_packet, '[]') end
          ) stored,
          add constraint recorded_whole check (num_nulls(first_packet, last_packet, overwrite_at,
            missing, unheard, missing_count, unheard_count) in (0, 7)),
          add constraint counts_fit check (0 <= unheard_count and unheard_count <= missing_count
            and missing_count <= last_packet - first_packet + 1),
          add constraint one_product_per_packet exclude using gist (span with &&)
        """,
    ),
    db.step(
      "create_pass",
      """
        create table pass (
          id bigserial primary key,
          starts_at timestamptz not null,
          capacity bigint not null check (capacity >= 0));
        create index pass_by_time on pass (starts_at, id)
        """,
    ),
    db.step(
      "create_report",
      """
        create table report (
          id bigserial primary key,
          pass_id bigint not null references pass,
          operator_id bigint not null references account,
          submitted_at timestamptz not null default now(),
          new_packets bigint not null,
          duplicate_packets bigint not null,
          unmatched_packets bigint not null,
          damaged_packets bigint not null,
          good int8multirange not null,
          damaged int8multirange not null);
        create index report_by_pass on report (pass_id, id);
        create index report_by_good on report using gist (good);
        create index report_by_damaged on report using gist (damaged)
        """,
    ),

    // `add_waiver_team` replaces the `erasure` column, its index and `waived_by_owner`.
    db.step(
      "add_erasure",
      """
        alter table product
          add waived_by bigint,
          add is_cleared boolean not null default false,
          add erasure text not null generated always as (case
            when is_cleared then 'cleared'
            when missing_count = 0 or (missing_count > 0 and waived_by is not null) then 'ready'
            else 'blocked'
          end) stored,
          add constraint waived_by_owner
            foreign key (team_id, waived_by) references account (team_id, id),
          add constraint cleared_when_done check (not is_cleared
            or (missing is not null and (cardinality(missing) = 0 or waived_by is not null)));
        create index product_by_erasure on product (erasure, id)
        """,
    ),
    db.step(
      "index_wanted_products",
      """
        create index product_by_urgency on product (overwrite_at, id)
        where waived_by is null and missing_count > 0
        """,
    ),
    db.step(
      "add_is_owed",
      """
        alter table product add is_owed boolean not null generated always as (
          waived_by is null and missing_count is distinct from 0) stored;
        create index product_owed_by_team on product (team_id, id) where is_owed
        """,
    ),
    db_rules.on_update(
      "clearance_is_final",
      "product",
      """
        not old.is_cleared or (new.is_cleared
          and new.waived_by is not distinct from old.waived_by
          and new.span = old.span
          and new.overwrite_at = old.overwrite_at)
        """,
    ),

    // Dropped below, for `only_owner_changes_waiver`.
    db_rules.on_update(
      "waiver_stays_as_given",
      "product",
      """
        old.waived_by is null or new.waived_by is null
          or (new.waived_by = old.waived_by and (old.span is null or new.span = old.span))
        """,
    ),
    db_rules.on_delete("product_is_kept", "product", "false"),

    // Dropped below, for `report_is_only_withdrawn`.
    db_rules.on_update("report_is_final", "report", "false"),
    db_rules.on_delete("report_is_kept", "report", "false"),

    // `check_missing_against_standing_reports` replaces this `check_missing`, which counted every
    // report, since none could be withdrawn yet. `packet_set` and the triggers remain.
    db.step(
      "check_missing_when_a_product_changes",
      """
        -- `ends` has the first and the last number of each run.
        create function packet_set(ends bigint[]) returns int8multirange
        language plpgsql immutable strict as $$ begin
          return (
            select coalesce(range_agg(int8range(low, high, '[]')), int8multirange())
            from (select unnest(ends) as low, unnest(ends[2:]) as high,
              generate_subscripts(ends, 1) as at) as neighbors
            where at % 2 = 1);
        end $$;

        create function check_missing() returns trigger language plpgsql set jit = off as $$
        declare
          saved int8multirange := packet_set(new.missing);
          was int8multirange;
        begin
          if new.missing_count <> (
            select coalesce(sum(upper(run) - lower(run)), 0) from unnest(saved) as run
          ) then
            raise 'product % has the wrong missing_count', new.id using errcode = 'P0101';
          end if;

          -- A report may change thousands of products. One that has only lost packets which the
          -- latest report lists is accepted without reading the earlier reports. That it lost all
          -- of those is for check_report, below.
          if new.span = old.span then
            was := packet_set(old.missing);
            if saved <@ was
              and was - saved <@ (select good from report order by id desc limit 1)
            then
              return null;
            end if;
          end if;

          perform from turn for update;
          if new.span is null or saved <> multirange(new.span) - (
            select coalesce(range_agg(run), int8multirange())
            from report, unnest(good * multirange(new.span)) as run where good && new.span
          ) then
            raise 'product % disagrees with the reports', new.id using errcode = 'P0102';
          end if;
          return null;
        end $$;

        create constraint trigger check_missing_on_insert after insert on product
        initially deferred for each row when (new.span is not null) execute function check_missing();
        create constraint trigger check_missing_on_update after update on product
        initially deferred for each row
        when ((new.span, new.missing_count, new.missing)
          is distinct from (old.span, old.missing_count, old.missing))
        execute function check_missing()
        """,
    ),

    // `check_report_without_a_join` replaces this `check_report`. The trigger remains.
    db.step(
      "check_missing_when_a_report_is_added",
      """
        create function check_report() returns trigger language plpgsql set jit = off as $$
        declare
          -- Adding nothing unpacks the stored value once, and not once for each run below.
          good int8multirange := new.good + int8multirange();
        begin
          perform from turn for update;
          if exists (
            select from product, unnest(packet_set(missing)) as run
            where missing_count > 0 and good && run and id = any(array(
              select id from unnest(good) as listed join product on span && listed))
          ) then
            raise 'report % leaves a good packet missing', new.id using errcode = 'P0103';
          end if;
          return null;
        end $$;

        create constraint trigger check_report after insert on report
        initially deferred for each row execute function check_report()
        """,
    ),
    db.step(
      "token_is_not_a_key",
      """
        create unique index account_by_token on account (token_hash) where token_hash is not null;
        alter table account drop constraint account_token_hash_key
        """,
    ),

    // An older build would count a withdrawn report's packets, so it must not start.
    db.step(
      "add_withdrawal",
      """
        alter table report
          add withdrawn_by bigint references account,
          add withdrawn_at timestamptz,
          add constraint withdrawn_whole check (num_nulls(withdrawn_by, withdrawn_at) in (0, 2))
        """,
    ).block_rollback(),

    // `check_withdrawals_in_stretches` replaces this `check_losses`. The table and the trigger
    // remain.
    db.step(
      "check_losses_together",
      """
        create table unchecked_loss (id bigserial primary key, packets int8multirange not null);

        create function check_losses() returns trigger
        language plpgsql set jit = off set enable_seqscan = off as $$
        declare
          lost int8multirange;
        begin
          if not exists (select from unchecked_loss where id = new.id) then return null; end if;

          perform from turn for update;
          with taken as (delete from unchecked_loss returning packets)
          select range_agg(run) into lost from taken, unnest(packets) as run;
          if exists (select from report where withdrawn_by is null and good && lost) then
            raise 'a product lost a packet that a standing report lists' using errcode = 'P0102';
          end if;
          return null;
        end $$;

        create constraint trigger check_losses after insert on unchecked_loss
        initially deferred for each row execute function check_losses()
        """,
    ),

    // `merge_runs_faster` replaces this `standing_good`. This `check_missing` remains.
    db.step(
      "check_missing_against_standing_reports",
      """
        create function standing_good(wanted int8multirange) returns int8multirange
        language plpgsql stable set jit = off as $$ begin
          return (
            select coalesce(range_agg(run), int8multirange())
            from report, unnest(good * wanted) as run where withdrawn_by is null and good && wanted);
        end $$;

        create or replace function check_missing() returns trigger
        language plpgsql set jit = off as $$
        declare
          saved int8multirange := packet_set(new.missing);
          was int8multirange;
        begin
          if new.missing_count <> (
            select coalesce(sum(upper(run) - lower(run)), 0) from unnest(saved) as run
          ) then
            raise 'product % has the wrong missing_count', new.id using errcode = 'P0101';
          end if;

          if new.span = old.span then
            was := packet_set(old.missing);
            if saved <@ was then
              -- A report may change thousands of products. One that has only gained packets which
              -- the latest standing report lists is accepted without reading the earlier reports.
              -- That it gained all of those is for check_report.
              if was - saved <@ (
                select good from report where withdrawn_by is null order by id desc limit 1
              ) then
                return null;
              end if;
            elsif new.waived_by is not null then
              -- This covers a cleared product too, which has to keep its waiver or be complete.
              raise 'product % lost packets but is waived', new.id using errcode = 'P0104';
            elsif was <@ saved and saved <@ new.span then
              -- It has only lost packets. That it lost all that it should is for check_withdrawal.
              insert into unchecked_loss (packets) values (saved - was);
              return null;
            end if;
          end if;

          perform from turn for update;
          if new.span is null or saved <> multirange(new.span) - standing_good(multirange(new.span))
          then
            raise 'product % disagrees with the reports', new.id using errcode = 'P0102';
          end if;
          return null;
        end $$
        """,
    ),

    // `check_withdrawals_in_stretches` replaces this `check_withdrawal`. The trigger remains.
    db.step(
      "check_missing_when_a_report_is_withdrawn",
      """
        create function check_withdrawal() returns trigger language plpgsql set jit = off as $$
        declare
          good int8multirange := new.good + int8multirange();
          counted int8multirange;
        begin
          perform from turn for update;
          select range_agg(run) * good into counted
          from product, unnest(multirange(span) - packet_set(missing)) as run
          where id = any(array(select id from unnest(good) as listed join product on span && listed));

          if not counted <@ standing_good(good) then
            raise 'report % is withdrawn but still counts', new.id using errcode = 'P0105';
          end if;
          return null;
        end $$;

        create constraint trigger check_withdrawal after update on report
        initially deferred for each row execute function check_withdrawal()
        """,
    ),
    db_rules.on_update(
      "report_is_only_withdrawn",
      "report",
      """
        old.withdrawn_by is null
          and exists (select from account where id = new.withdrawn_by and role = 'operator')
          and (new.id, new.pass_id, new.operator_id, new.submitted_at, new.good, new.damaged)
            = (old.id, old.pass_id, old.operator_id, old.submitted_at, old.good, old.damaged)
          and (new.new_packets, new.duplicate_packets, new.unmatched_packets, new.damaged_packets)
            = (old.new_packets, old.duplicate_packets, old.unmatched_packets, old.damaged_packets)
        """,
    ),
    db_rules.drop("report_is_final"),
    db.step(
      "add_uplink",
      """
        alter table pass
          add uplink text not null default 'none' check (uplink in ('none', 'open', 'closed')),
          add uplinked_by bigint references account,
          add uplinked_at timestamptz,
          add uplinked_packets bigint,
          add constraint uplinked_whole check (num_nulls(uplinked_by, uplinked_at, uplinked_packets)
            = case when uplink = 'none' then 3 else 0 end),
          add constraint uplink_fits check (uplinked_packets <= capacity);
        create index pass_by_uplink on pass (uplink, starts_at, id)
        """,
    ),
    db.step(
      "create_uplink_item",
      """
        create table uplink_item (
          pass_id bigint not null references pass,
          is_repeat boolean not null,
          product_id bigint not null references product,
          overwrite_at timestamptz not null,
          packet_count bigint not null check (packet_count > 0),
          packets bigint[] not null,
          span int8range not null generated always as (
            int8range(packets[1], packets[cardinality(packets)], '[]')) stored,
          primary key (pass_id, is_repeat, product_id));
        create index uplink_item_by_span on uplink_item using gist (span)
        """,
    ),
    db_rules.on_update(
      "uplink_is_only_closed",
      "pass",
      """
        old.uplink = 'none' or (new.uplink in (old.uplink, 'closed')
          and (new.id, new.uplinked_by, new.uplinked_at, new.uplinked_packets)
            = (old.id, old.uplinked_by, old.uplinked_at, old.uplinked_packets))
        """,
    ),
    db_rules.on_delete("uplink_is_kept", "pass", "old.uplink = 'none'"),
    db_rules.on_update("uplink_item_is_final", "uplink_item", "false"),
    db_rules.on_delete("uplink_item_is_kept", "uplink_item", "false"),
    db_rules.always(
      "uplink_adds_up",
      "pass",
      """
        coalesce(uplinked_packets, 0)
          = (select coalesce(sum(packet_count), 0) from uplink_item where pass_id = pass.id)
        """,
    ),
    db.step(
      "check_uplink_items",
      """
        create function check_uplink_item() returns trigger language plpgsql set jit = off as $$
        declare
          listed int8multirange := packet_set(new.packets);
        begin
          if new.span <> range_merge(listed) or new.packet_count <> (
            select coalesce(sum(upper(run) - lower(run)), 0) from unnest(listed) as run
          ) then
            raise 'an uplink miscounts product %', new.product_id using errcode = 'P0101';
          end if;

          perform from turn for update;
          if (select listed <@ packet_set(missing) from product where id = new.product_id)
            is not true
          then
            raise 'an uplink lists what product % does not lack', new.product_id
              using errcode = 'P0106';
          end if;
          return null;
        end $$;

        create constraint trigger check_uplink_item after insert on uplink_item
        initially deferred for each row execute function check_uplink_item()
        """,
    ),

    // A waiver stays on a product that changes hands, so it has to say which team gave it. An older
    // build wouldn't, so it must not start. The update's checks can't wait for the commit, since a
    // table can't be altered while any are pending.
    db.step(
      "add_waiver_team",
      """
        alter table product add waiver_team_id bigint, drop erasure;
        set constraints all immediate;
        update product set waiver_team_id = team_id where waived_by is not null;
        alter table product
          drop constraint waived_by_owner,
          add constraint waived_by_member
            foreign key (waiver_team_id, waived_by) references account (team_id, id) match full,
          add erasure text not null generated always as (case
            when is_cleared then 'cleared'
            when missing_count = 0 or (missing_count > 0 and waiver_team_id = team_id) then 'ready'
            else 'blocked'
          end) stored;
        create index product_by_erasure on product (erasure, id)
        """,
    ).block_rollback(),
    db_rules.on_insert(
      "waiver_starts_with_owner",
      "product",
      "new.waived_by is null or new.waiver_team_id = new.team_id",
    ),
    db_rules.on_update(
      "only_owner_changes_waiver",
      "product",
      """
        new.waived_by is null or (
          (new.waived_by is not distinct from old.waived_by or (new.waiver_team_id = new.team_id
            and old.waiver_team_id is distinct from new.team_id))
          and (old.waived_by is null or old.span is null or new.span = old.span))
        """,
    ),
    db_rules.drop("waiver_stays_as_given"),
    db_rules.on_update(
      "only_owners_waiver_clears",
      "product",
      """
        old.is_cleared or not new.is_cleared
          or new.missing_count = 0 or new.waiver_team_id = new.team_id
        """,
    ),
    db_rules.on_insert(
      "requested_by_owner",
      "request",
      "exists (select from account where id = new.requested_by and team_id = new.team_id)",
    ),
    db_rules.on_update("requester_is_kept", "request", "new.requested_by = old.requested_by"),
    db.step(
      "products_follow_their_request",
      """
        alter table request
          drop constraint request_team_id_requested_by_fkey,
          add foreign key (requested_by) references account;
        alter table product
          drop constraint product_team_id_request_id_fkey,
          add constraint owned_with_request
            foreign key (team_id, request_id) references request (team_id, id) on update cascade
        """,
    ),
    db.step(
      "check_report_without_a_join",
      """
        create or replace function check_report() returns trigger
        language plpgsql set jit = off as $$
        declare
          -- Adding nothing unpacks the stored value once, and not once for each run below.
          good int8multirange := new.good + int8multirange();
        begin
          perform from turn for update;
          if exists (
            select from product, unnest(packet_set(missing)) as run
            where missing_count > 0 and span && good and good && run
          ) then
            raise 'report % leaves a good packet missing', new.id using errcode = 'P0103';
          end if;
          return null;
        end $$
        """,
    ),
    db_rules.on_update(
      "reprieve_ends_waiver",
      "product",
      """
        new.waived_by is null or old.overwrite_at is null
          or not (old.overwrite_at <= now() and statement_timestamp() < new.overwrite_at)
        """,
    ),
    db.step(
      "merge_runs_faster",
      """
        create function part_in(listed int8multirange, wanted int8multirange) returns int8multirange
        language sql immutable as 'select case when listed <@ wanted then listed else listed * wanted end';

        create or replace function standing_good(wanted int8multirange) returns int8multirange
        language plpgsql stable set jit = off as $$ begin
          return (
            select coalesce(range_agg(run), int8multirange()) from (
              select run from (
                select unnest(part_in(good, wanted)) as run
                from report where withdrawn_by is null and good && wanted
              ) as runs order by lower(run)
            ) as rising);
        end $$
        """,
    ),
    db.step(
      "add_stretches",
      """
        create function runs_at_once() returns bigint language sql stable as 'select 500000';

        -- Divides the products that `listed` touches. Apart from its last product, a stretch has under
        -- `runs_at_once` runs in the standing reports that `listed` touches. A product counts as one.
        create function stretches(listed int8multirange) returns setof int8range
        language plpgsql stable set jit = off as $$
        declare
          firsts bigint[];
          lasts bigint[];
        begin
          select array_agg(first_packet order by first_packet), array_agg(last_packet order by first_packet)
          into firsts, lasts from product where span && listed;
          if firsts is null then return; end if;

          return query
            with starts (number) as (
              select unnest(firsts)
              union all
              select lower(unnest(good)) from report where withdrawn_by is null and good && listed
              union all
              select lower(unnest(damaged)) from report where withdrawn_by is null and damaged && listed
            ), weights as (
              select width_bucket(number, firsts) as at, count(*) as runs from starts group by 1
            ), places as (
              select at, div(sum(runs) over (order by at) - runs, runs_at_once()) as stretch
              from weights where at > 0
            )
            select int8range(firsts[min(at)], lasts[max(at)], '[]')
            from places group by stretch order by stretch;
        end $$
        """,
    ),
    db.step(
      "check_withdrawals_in_stretches",
      """
        create or replace function check_withdrawal() returns trigger
        language plpgsql set jit = off as $$
        declare
          stretch int8range;
          good int8multirange;
          standing int8multirange;
          counted int8multirange;
        begin
          perform from turn for update;
          for stretch in select stretches(new.good + int8multirange()) loop
            good := new.good * multirange(stretch);
            standing := standing_good(good);

            -- A product's received packets are the gaps between its missing runs. `offset` keeps a
            -- range from being made of two ends that have no gap between them.
            select range_agg(run) * good into counted from (
              select int8range(after + 1, before) as run from product, lateral (
                select unnest((first_packet - 1) || missing) as after,
                  unnest(missing || (last_packet + 1)) as before,
                  generate_series(0, cardinality(missing)) as at) as neighbors
              where span && good and at % 2 = 0 and after + 1 < before offset 0
            ) as received where run && good and not run <@ standing;

            if not counted <@ standing then
              raise 'report % is withdrawn but still counts', new.id using errcode = 'P0105';
            end if;
          end loop;
          return null;
        end $$;

        -- Compressing a large loss would take longer than checking it.
        alter table unchecked_loss alter packets set storage external;

        create or replace function check_losses() returns trigger
        language plpgsql set jit = off set enable_seqscan = off as $$
        declare
          ids bigint[];
          lost int8multirange;
        begin
          if not exists (select from unchecked_loss where id = new.id) then return null; end if;

          perform from turn for update;
          for ids in
            select array_agg(id) from (
              select id, div(sum(runs) over (order by id) - runs, runs_at_once()) as batch
              from unchecked_loss, lateral (select count(*) as runs from unnest(packets)) as weight
            ) as losses group by batch
          loop
            with taken as (delete from unchecked_loss where id = any(ids) returning packets)
            select range_agg(run) into lost from (select unnest(packets) as run from taken) as runs;
            if exists (select from report where withdrawn_by is null and good && lost) then
              raise 'a product lost a packet that a standing report lists' using errcode = 'P0102';
            end if;
          end loop;
          return null;
        end $$
        """,
    ),
  ]
}
