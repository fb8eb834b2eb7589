// How each member voted. A vote counts as held once its result is recorded.
import error
import json { Json }
import sql { Row }
import server/db { Tx }
import server/http
import server/tables
import server/verbs { Verbs }
import ./access { Clerk }
import ./rules/chamber { Position }
import ./votes

pub fn add_routes(edit router: http.Router<Text>) {
  router.query("GET /votes/:id/result", show)
  router.change("PUT /votes/:id/result", record)
  router.change("DELETE /votes/:id/result", remove)
}

pub type Ballots {}
Ballots is tables.Shared { name = "ballot" }

pub fn rows() -> sql.Rows<Ballots> { Ballots.rows().read_only() }

data Ballot is Row { vote_id: Int, member_id: Int, position: Position }

// The ids of the members who did each thing. Anyone else was absent.
data Division is Json { aye: List<Int>, no: List<Int>, abstain: List<Int> = [] }

fn show(_: Clerk, edit tx: Tx, id: Int) -> Division {
  if not votes.find(edit tx, id).is_held { fail error.not_found("The vote hasn't been held.") }

  cast = tx.all<Ballot>("select * from {Ballots.rows()} where vote_id = {id} order by member_id")
  Division { aye: who(cast, :aye), no: who(cast, :no), abstain: who(cast, :abstain) }
}

fn who(cast: [Ballot], position: Position) -> List<Int> {
  cast.filter(ballot => ballot.position == position).map(ballot => ballot.member_id)
}

// A second result replaces the first.
fn record(_: Clerk, edit tx: Tx, id: Int, division: Division) {
  votes.set_held(edit tx, id, true)
  tx.execute("delete from {Ballots.rows()} where vote_id = {id}")
  cast = ballots_of(id, division.aye, :aye)
    + ballots_of(id, division.no, :no)
    + ballots_of(id, division.abstain, :abstain)
  _ = tx.insert_all(Ballots.rows(), cast)
}

fn ballots_of(vote_id: Int, member_ids: [Int], position: Position) -> List<Ballot> {
  member_ids.map(member_id => Ballot { vote_id, member_id, position })
}

// The vote is then scheduled again.
fn remove(_: Clerk, edit tx: Tx, id: Int) {
  votes.set_held(edit tx, id, false)
  tx.execute("delete from {Ballots.rows()} where vote_id = {id}")
}
