// What the scenes share. They run the real server beside an empty database, on a simulated network.
import json { Json }
import keys { FakeKeys }
import sql
import tasks
import server/db { Schema }
import server/scenarios { Reply, TestClient, as_user }
import server/test_db
import ./database { Upgrade }
import ./main

const admin_token: Str = "the admin's token for tests"

// The test database accepts any client, so its password is empty.
pub fn test_keys() -> FakeKeys {
  FakeKeys.with_keys([("DATABASE_URL", "".bytes), ("ADMIN_TOKEN", admin_token.bytes)])
}

pub fn with_server(scene: fn()) { test_db.run(main.main, database.Migrations.steps, scene) }

// Starts the server on rows that were stored just before this upgrade.
pub fn with_upgrade(upgrade: Upgrade, old_rows: Sql, scene: fn()) {
  steps_run = Upgrade.all[..Int(upgrade)].flat_map(earlier => database.steps_of(earlier))
  test_db.run(main.main, steps_run, inserts: [old_rows], scene)
}

pub fn with_token(name: Str, token: Str) -> TestClient {
  as_user(name).with_header("authorization", "Bearer {token}")
}

pub fn whip() -> TestClient { with_token("whip", admin_token) }

pub fn add_clerk(name: Str) -> TestClient { add_with_role(name, "clerk") }

pub fn add_with_role(name: Str, role: Str) -> TestClient {
  id = created(whip().post("/accounts", named(name).put("role", role).finish()))
  with_token(name, whip().post("/accounts/{id}/token", "").text_at("token"))
}

pub fn named(name: Str) -> json.Writer { json.object().put("name", name) }

// Returns the id of what a request has added.
pub fn created(reply: Reply) -> Int {
  expect reply.status() == 201
  reply.int_at("id")
}

pub fn add_seat(name: Str) -> Int { created(whip().post("/seats", named(name).finish())) }

// Returns the status and the code of a refusal, as in "409 name_taken".
pub fn refusal(reply: Reply) -> Text { "{reply.status()} {reply.text_at("code")}" }

// Returns the message of a 409. A rule from db_rules is told by that, since it has no code.
pub fn conflict(reply: Reply) -> Text {
  expect reply.status() == 409
  reply.text_at("error")
}

// The items of a list in a reply.
pub fn list_in<T: Json + Owned>(reply: Reply, list: Str) -> List<T> {
  json.decode<List<T>>(reply.json_at(list))
}

// One field of each of those items. It has to be there, even if it's null.
pub fn column<T: Json + Owned>(reply: Reply, list: Str, field: Str) -> List<T> {
  list_in<json.Tree>(reply, list).map(item => item.at(field).raw().decode<T>())
}

// The items on the first page of a list.
pub fn listed<T: Json + Owned>(path: Str) -> List<T> { list_in<T>(whip().get(path), "items") }

// The items on every page of a list. The path has to have a query.
pub fn all_pages<T: Json + Owned>(path: Str) -> List<T> {
  var found = List<T>(), after: Text? = ""
  while after is some(place) {
    page = whip().get("{path}&after={place}")
    found.append(list_in<T>(page, "items"))
    after = json.parse(page.body).at("next").opt_text()
  }

  found
}

// The days of 2027, on whose first day each scene's parties and members begin. A date is only
// written out inside raw JSON or SQL, or if it's in another year or doesn't exist.
pub fn january(day: Int) -> Text { day_in(1, day) }
pub fn february(day: Int) -> Text { day_in(2, day) }
pub fn march(day: Int) -> Text { day_in(3, day) }
pub fn april(day: Int) -> Text { day_in(4, day) }
pub fn may(day: Int) -> Text { day_in(5, day) }
pub fn june(day: Int) -> Text { day_in(6, day) }
pub fn july(day: Int) -> Text { day_in(7, day) }
pub fn august(day: Int) -> Text { day_in(8, day) }
pub fn september(day: Int) -> Text { day_in(9, day) }
pub fn october(day: Int) -> Text { day_in(10, day) }
pub fn december(day: Int) -> Text { day_in(12, day) }
fn day_in(month: Int, day: Int) -> Text { "2027-{month.zero_pad(2)}-{day.zero_pad(2)}" }

pub fn align(party_id: Int, side: Str, from: Str) -> Reply {
  whip().put("/parties/{party_id}/sides/{from}", json.object().put("side", side).finish())
}

pub fn add_party(name: Str, side: Str) -> Int {
  id = created(whip().post("/parties", named(name).finish()))
  expect align(id, side, january(1)).status() == 204
  id
}

pub fn join(member_id: Int, party_id: Int?, from: Str) -> Reply {
  whip().put("/members/{member_id}/memberships/{from}", "\{\"party_id\":{json.encode(party_id)}}")
}

pub fn add_member(name: Str, party_id: Int?) -> Int {
  id = created(whip().post("/members", named(name).finish()))
  expect join(id, party_id, january(1)).status() == 204
  id
}

// The start of a body that's about some days. With no last day, they never end.
pub fn during(first_day: Str, last_day: Str? = none) -> json.Writer {
  body = json.object().put("first_day", first_day)
  if last_day is some(day) { body.put("last_day", day) } else { body }
}

pub fn start_on(path: Str, first_day: Str) -> Reply {
  whip().patch(path, during(first_day).finish())
}

pub fn end_on(path: Str, last_day: Str, by: TestClient = whip()) -> Reply {
  by.patch(path, json.object().put("last_day", last_day).finish())
}

pub fn elect(member_id: Int, seat_id: Int, take days: json.Writer) -> Reply {
  whip().post("/terms", days.put("member_id", member_id).put("seat_id", seat_id).finish())
}

pub fn suspend(member_id: Int, take days: json.Writer) -> Reply {
  whip().post("/suspensions", days.put("member_id", member_id).finish())
}

data Instruction is Json { party_id: Int, position: Text }

// The body of a vote. Each instruction is a party and its position.
pub fn motion(
  day: Str,
  required_margin: Int,
  instructions: [(Int, Str)],
  wanted: Str = "aye",
) -> Text {
  json.object()
    .put("title", "Budget")
    .put("day", day)
    .put("wanted", wanted)
    .put("required_margin", required_margin)
    .put("instructions", instructions.map(((party_id, position)) => Instruction {
      party_id,
      position,
    }))
    .finish()
}

// A small chamber, where the Reds govern and the Blues oppose them.
pub data House { reds: Int, blues: Int, red: List<Int>, blue: List<Int> }

// Each member gets a seat and a term, which have the same id as the member.
pub fn open_house(red_seats: Size, blue_seats: Size) -> House {
  (reds, blues) = (add_party("Reds", "government"), add_party("Blues", "opposition"))
  red = List.filled_by(red_seats, at => add_seated("Red {at}", reds))
  blue = List.filled_by(blue_seats, at => add_seated("Blue {at}", blues))
  House { reds, blues, red, blue }
}

pub fn add_seated(name: Str, party_id: Int?) -> Int {
  id = add_member(name, party_id)
  expect created(elect(id, add_seat(name), during(january(1)))) == id
  id
}

// Schedules a vote that the Reds are for, and the Blues against.
pub fn House.schedule(self, day: Str, required_margin: Int = 1) -> Int {
  created(whip().post("/votes", motion(day, required_margin, [(@reds, "aye"), (@blues, "no")])))
}

pub fn margin_of(vote_id: Int) -> Int { whip().get("/votes/{vote_id}/forecast").int_at("margin") }

// Each seat's standing, in order.
pub fn standings(vote_id: Int) -> Text {
  column<Text>(whip().get("/votes/{vote_id}/forecast"), "seats", "standing").join(" ")
}

pub fn hold(vote_id: Int, aye: [Int], no: [Int], abstain: [Int] = []) -> Reply {
  body = json.object().put("aye", aye).put("no", no).put("abstain", abstain).finish()
  whip().put("/votes/{vote_id}/result", body)
}

// Everyone votes as `schedule` told them to, but for those who are away.
pub fn House.hold_without(self, vote_id: Int, away: [Int]) -> Reply {
  hold(vote_id, @red.filter(id => not away.has(id)), @blue.filter(id => not away.has(id)))
}

// The verdict on each of a member's votes, in order.
pub fn verdicts(member_id: Int) -> Text {
  column<Text>(whip().get("/members/{member_id}/votes"), "items", "verdict").join(" ")
}

pub fn leave_request(member_id: Int, first_day: Str, last_day: Str) -> Text {
  during(first_day, last_day).put("member_id", member_id).finish()
}

pub fn ask_leave(member_id: Int, first_day: Str, last_day: Str) -> Reply {
  whip().post("/leaves", leave_request(member_id, first_day, last_day))
}

// Asks for leave, and returns whether it's "granted" or "pending".
pub fn outcome(member_id: Int, first_day: Str, last_day: Str) -> Text {
  ask_leave(member_id, first_day, last_day).text_at("leave.status")
}

// Asks for leave that has to be granted at once.
pub fn grant_leave(member_id: Int, first_day: Str, last_day: Str) {
  expect outcome(member_id, first_day, last_day) == "granted"
}

// Grants a leave, and names the last day that the whip saw.
pub fn grant_until(leave_id: Int, last_day: Str) -> Reply {
  whip().post("/leaves/{leave_id}/grant", json.object().put("last_day", last_day).finish())
}

// The status and protection of the leave at this place in a reply, as in "granted false".
pub fn state_in(reply: Reply, at: Str = "") -> Text {
  "{reply.text_at("{at}status")} {reply.json_at("{at}is_protected")}"
}

pub fn protect(leave_id: Int, is_protected: Bool = true) -> Reply {
  body = json.object().put("is_protected", is_protected).finish()
  whip().put("/leaves/{leave_id}/protection", body)
}

pub fn recall_for(vote_id: Int, member_ids: [Int]) -> Reply {
  whip().post("/votes/{vote_id}/recalls", json.object().put("member_ids", member_ids).finish())
}

pub fn pair_up(member_id: Int, partner_id: Int, take days: json.Writer) -> Reply {
  whip().post("/pairs", days.put("member_id", member_id).put("partner_id", partner_id).finish())
}

// Sends two requests at once, either of them first, and returns their statuses.
pub fn race(one: fn() -> Reply, other: fn() -> Reply) -> (Int, Int) {
  first = each(0, 1)
  statuses = tasks.map_index(2, at => if at == first { one().status() } else { other().status() })
  (statuses[first], statuses[1 - first])
}
