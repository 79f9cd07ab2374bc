// What each team is still owed, which is its products that are neither complete nor waived.
import json { Json }
import sql { Row }
import server/db { Page, Tx }
import server/http
import server/verbs { Verbs }
import ./access { Identity, Viewer }
import ./inputs { Paging }
import ./open_uplinks

pub fn add_routes(edit router: http.Router<Identity>) { router.query("GET /owed", list_owed) }

// The three counts of products are named for their status, and add up to all that's owed.
data Owed is Json, Row {
  team_id: Int,
  team_name: Text,
  requested_products: Int,
  incomplete_products: Int,
  overwritten_products: Int,
  packets_aboard: Int,         // Missing from the incomplete products.
  packets_overwritten: Int,    // Missing from the overwritten ones.
  packets_awaited: Int,        // Of either.
  next_overwrite_at: Moment?,  // Of an incomplete product.
}

fn list_owed(viewer: Viewer, edit tx: Tx, paging: Paging) -> Page<Owed> {
  rows: sql.Rows<Owed> = """
    select team.id as team_id, team.name as team_name,
      count(product.id) filter (where overwrite_at is null) as requested_products,
      count(*) filter (where overwrite_at > now()) as incomplete_products,
      count(*) filter (where overwrite_at <= now()) as overwritten_products,
      coalesce(sum(missing_count) filter (where overwrite_at > now()), 0)::bigint as packets_aboard,
      coalesce(sum(missing_count) filter (where overwrite_at <= now()), 0)::bigint
        as packets_overwritten,
      0::bigint as packets_awaited,
      min(overwrite_at) filter (where overwrite_at > now()) as next_overwrite_at
    from {access.visible_teams(viewer)}
    left join {access.visible_products(viewer)} on product.team_id = team.id and product.is_owed
    group by team.id, team.name
    """

  var page = tx.page<Owed>(rows, "team_id", paging.page())
  team_ids = page.items.map(team => team.team_id)
  owed = access.visible_products(viewer).where("is_owed and team_id = any({team_ids})")
  counts = open_uplinks.count_awaited(edit tx, owed)
  for edit team in page.items {
    team.packets_awaited =
      counts.filter(each => each.team_id == team.team_id).sum(each => each.awaited)
  }

  page
}
