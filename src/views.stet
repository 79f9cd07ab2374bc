// How products and requests are shown to callers.
import json { Json }
import sql { Row }
import server/row_ids { Id }
import ./access { Products, Requests }

pub data ProductView is Json, Row {
  id: Id<Products>,
  request_id: Int,
  team_id: Int,
  name: Text,
  usable_percent: Int,
}

pub data RequestRow is Row {
  id: Id<Requests>,
  team_id: Int,
  requested_by: Int,
  requested_at: Moment,
  title: Text,
}

pub data RequestView is Json {
  id: Id<Requests>,
  team_id: Int,
  requested_by: Int,
  requested_at: Moment,
  title: Text,
  products: List<ProductView>,
}

pub fn RequestRow.view(self, take products: List<ProductView>) -> RequestView {
  RequestView {
    id: @id,
    team_id: @team_id,
    requested_by: @requested_by,
    requested_at: @requested_at,
    title: @title,
    products,
  }
}
