import sql
import server/scenarios
import server/test_db
import ./database

with scenarios

// A line for each column, constraint, index, trigger and function. A rule is a function and its
// triggers. st_step is the library's record of the steps that have run.
const catalog: Sql = """
  with ours as (
    select oid from pg_class
    where relnamespace = 'public'::regnamespace and relkind = 'r' and relname <> 'st_step')
  select concat_ws(' ', attrelid::regclass, attname, format_type(atttypid, atttypmod), attnotnull,
    attstorage, attgenerated, pg_get_expr(adbin, adrelid))
  from pg_attribute left join pg_attrdef on (adrelid, adnum) = (attrelid, attnum)
  where attrelid in (select oid from ours) and attnum > 0 and not attisdropped
  union all
  select concat_ws(' ', conrelid::regclass, conname, pg_get_constraintdef(oid))
  from pg_constraint where conrelid in (select oid from ours)
  union all
  select pg_get_indexdef(indexrelid) from pg_index where indrelid in (select oid from ours)
  union all
  select pg_get_triggerdef(oid) from pg_trigger where not tgisinternal
  union all
  select pg_get_functiondef(oid) from pg_proc where pronamespace = 'public'::regnamespace
  """

fn no_server() -> u8 { 0 }

fn catalog_after(migrations: [db.Step]) -> List<Text> {
  var lines = List<Text>()
  test_db.run(no_server, migrations, autostart: false, scene: () => {
    lines = test_db.rows(catalog).filter_map(row => row[0])
  })

  lines
}

test "the migrations end with just the tables, rules and checks that schema.stet shows" {
  (migrated, shown) = (catalog_after(database.Migrations.steps), catalog_after(steps))
  expect migrated.any(line => line.contains("check_missing_on_update"))
  expect migrated.filter(line => not shown.has(line)) == []
  expect shown.filter(line => not migrated.has(line)) == []
}
