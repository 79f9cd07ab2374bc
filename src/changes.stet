// The steps around every handler that saves, apart from the admin's.
import error
import json
import type_parts
import server/db { Tx }
import server/http { Input }
import server/marks
import server/repeats
import server/row_ids
import server/slots
import server/verbs { Outcome }
import ./access { Identity, Turn, Writer }

// Of one server's changes, only this many have a connection: one with the turn, and one that's
// next. The rest queue without one, so they can't keep other calls from the database.
const max_at_the_turn = 2

// For a change that may have to go through many thousands of products. The others get 30 s.
pub const long_time_limit = 2m

// Like `router.change`, but nothing is saved if the caller's token has ended by the commit.
pub fn add<W: Writer, A: record of Input, O: row_ids.Searchable + Outcome of db.Recorded>(
  edit router: http.Router<Identity>,
  route: Route<W, A>,
  handler: pure fn(W, edit Tx, ..A) -> O fails error.Error | json.Error allowing marks.InTx,
) {
  from handler

  router.writes(route.planned, before_body: check_caller<W>, steps: call => {
    transact<W, A, O>(call, :optional, (caller, tx) => handler(caller, edit tx, ..call.inputs<A>()))
  })
}

// Like `add`, but the handler runs once its transaction has the turn.
pub fn add_in_turn<W: Writer, A: record of Input, O: row_ids.Searchable + Outcome of db.Recorded>(
  edit router: http.Router<Identity>,
  route: Route<W, A>,
  handler: pure fn(W, edit Tx, Turn, ..A) -> O fails error.Error | json.Error allowing marks.InTx,
  key: repeats.Use = :optional,
) {
  from handler

  router.writes(route.planned, before_body: check_caller<W>, steps: call => {
    slots.run_when_free("turn", () => max_at_the_turn, forever, () => {
      transact<W, A, O>(call, key, (caller, tx) => {
        inputs = call.inputs<A>()
        turn = access.take_turn(edit tx)
        handler(caller, edit tx, turn, ..inputs)
      })
    }) else fail error.new(503, "it ran out of time while waiting for the turn")
  })
}

fn transact<W: Writer, A: record of Input, O: row_ids.Searchable + Outcome of db.Recorded>(
  call: http.Call<W.By>,
  key: repeats.Use,
  work: marks.ChangeBy<W, Tx, O, json.Error>,
) -> http.Response {
  from work

  sent = repeats.key_sent(call, key)
  verbs.change_once<http.Router<Identity>, W, A, O>(call, sent, key, (caller, tx) => {
    outcome = work(caller, edit tx)
    access.hold_token(edit tx, caller.identity())
    outcome
  })
}

// This refuses the wrong role before a large body is read.
fn check_caller<W: Writer>(call: http.Call<W.By>) {
  _ = W.Tx.by_itself(tx => W.admit(call.verified(), call.inputs<W.Given>(), edit tx))
}

// A method and a path. It doesn't compile unless the handler reads each `:name`.
pub type Route<W: Writer, A> { planned: read http.Planned<http.Writes, W.By> }

pub Route<W: Writer, A: record of Input> is FromLiteral<()> {
  fn plan(pieces: [Str], _known: [type_parts.Nothing?]) -> http.Planned<http.Writes, W.By>
      fails type_parts.Refused {
    http.plan<http.Writes, Identity, W.By>(pieces[0], W.checks, http.taken_by<A>, role: W.role)
  }

  fn fill(plan: http.Planned<http.Writes, W.By>, .._holes: ()) -> Route<W, A> {
    Route { planned: plan }
  }
}
