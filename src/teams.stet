// The science teams, which own requests and their products.
import error
import json { Json }
import sql { Row }
import server/db { Page, Tx }
import server/http { Created, Staff }
import server/row_ids { Id }
import server/verbs { Verbs }
import ./access { Identity, Teams, Viewer }
import ./inputs { Name, Paging }

pub fn add_routes(edit router: http.Router<Identity>) {
  router.change("POST /teams", create_team)
  router.query("GET /teams", list_teams)
}

data NewTeam is Json { name: Name }
data Team is Json, Row { id: Id<Teams>, name: Text }

fn create_team(admin: Staff<Identity>, edit tx: Tx, new: NewTeam) -> Created<Team> {
  added = tx.execute_one<Team>("""
    insert into {access.teams_to_manage(admin)} (name) values ({new.name})
    on conflict (name) do nothing returning *
    """)

  Created(added else fail error.conflict("A team already has that name.", code: "name_taken"))
}

fn list_teams(viewer: Viewer, edit tx: Tx, paging: Paging) -> Page<Team> {
  tx.page<Team>(access.visible_teams(viewer), "id", paging.page())
}
