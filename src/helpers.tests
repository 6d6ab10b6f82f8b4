// What the scenes share. They run the real server beside an empty database, on a simulated network
// and clock.
import json
import sql
import server/db { Schema }
import server/scenarios {
  Checkpoint, Reply, TestClient, as_user, becomes_true, checkpoint, mail_relay_address, move_clock,
  wait,
}
import server/test_db
import ./database { Migrations }
import ./main
import ./repeater { Repeater }

pub const admin_token: Str = "the-admin-token-for-tests"

// ## The server

fn settings_for(relay: Str, is_local: Bool) -> List<Text> {
  [
    "ADMIN_TOKEN={admin_token}",
    "MAIL_FROM=alerts@example.com",
    "SMTP={relay}",
    "SMTP_LOCAL={is_local}",
  ]
}

pub fn with_server(scene: fn()) {
  with_relay(mail_relay_address("smtp"), is_local: false, scene)
}

pub fn with_relay(address: Str, is_local: Bool, scene: fn()) {
  settings = settings_for(address, is_local)
  test_db.run(main.main, Migrations.steps, settings: settings.map(line => line[..]), scene)
}

// The server starts on what an earlier release left: that many migrations, and then those rows.
pub fn with_old_database(step_count: Int, inserts: [Sql], scene: fn()) {
  settings = settings_for(mail_relay_address("smtp"), is_local: false)
  steps = Migrations.steps[..step_count]
  test_db.run(main.main, steps, settings: settings.map(line => line[..]), inserts: inserts, scene)
}

// Sends a statement straight to the scene's database, as another program could.
pub fn send_sql(statement: sql.Statement) {
  with db.Pool = db.new_pool(), db.Db = test_db.of_scene() { _ = db.execute(statement) }
}

pub fn job_count() -> Int { test_db.rows("select id from st_jobs").size }

// This skips the waits between tries.
pub fn finish_jobs() {
  expect becomes_true(5m, () => {
    move_clock(5m)
    wait(2s)
    job_count() == 0
  })
}

// ## Members and their searches

pub fn with_token(name: Str, token: Str) -> TestClient {
  as_user(name).with_header("authorization", "Bearer {token}")
}

pub fn admin() -> TestClient { with_token("admin", admin_token) }

pub fn add_member(name: Str, role: Str = "member") -> TestClient {
  body =
    json.object().put("name", name).put("email", "{name}@example.com").put("role", role).finish()
  id = admin().post("/accounts", body).int_at("id")
  with_token(name, admin().post("/accounts/{id}/token", "").text_at("token"))
}

pub fn save_search(
  member: TestClient,
  filter: Str,
  name: Str = "Home",
  near: Str? = none,
) -> Reply {
  var body = json.object().put("name", name).put("filter", filter)
  if near is some(text) { body = body.put("near", text) }
  member.post("/searches", body.finish())
}

pub fn edit_search(member: TestClient, body: Str, id: Int = 1) -> Reply {
  member.patch("/searches/{id}", body)
}

// Points with the same `place` are one point, typed in different ways. The first and `beyond` are
// equally far from (45.6, -123).
pub table Spot    | near: Str?         | place: Int {
  nowhere         | none               | 0
  home            | "CN85"             | 1
  home_in_degrees | "45.50, -123"      | 1
  beyond          | "45.7,-123"        | 2
  just_east       | "45.5,-122.999999" | 3
  date_line       | "0,180"            | 4
  date_line_west  | "0,-180"           | 4
  pole            | "90,0"             | 5
  pole_turned     | "90,50"            | 5
  south_pole      | "-90,0"            | 6
}

pub fn move_to(member: TestClient, id: Int, spot: Spot) {
  near = spot.near.map(text => json.quote(text)) else "null"
  expect edit_search(member, "\{\"near\":{near}}", id).status() == 200
}

// ## Entries and lists

// The bodies of two entries that fit the band plan.
pub const mount_tom: Str = """
  \{"output_hz":146940000,"offset_hz":-600000,"tone":"88.5","location":"Mount Tom","county":"North","mode":"fm"}
  """

pub const harbor: Str = """
  \{"output_hz":442100000,"offset_hz":5000000,"location":"Harbor Light","county":"Coast","mode":"dmr"}
  """

// The second of those, with more members, such as `"callsign":"W7ABC"`.
pub fn harbor_with(members: Str) -> Text { harbor.replace("}", ",{members}}") }

pub fn harbor_at(latitude: Str, longitude: Str) -> Text {
  harbor_with("\"latitude\":{latitude},\"longitude\":{longitude}")
}

// The path that lists the entries that match.
pub fn listing(filter: Str, sort: Str = "") -> Text {
  "/repeaters?filter={filter.percent_encode()}&sort={sort}"
}

pub fn listing_near(near: Str, filter: Str = "true", sort: Str = "") -> Text {
  "{listing(filter, sort)}&near={near.percent_encode()}"
}

pub fn entries_in(page: Reply) -> List<Repeater> {
  json.parse(page.body).at("items").decode<List<Repeater>>()
}

pub fn ids_in(page: Reply) -> List<Int> { entries_in(page).map(entry => entry.id.value) }

// Each is as its JSON has it, such as "6.9" or "null".
pub fn distances_in(page: Reply) -> List<Text> {
  List.filled_by(page.int_at("items.size"), at => page.json_at("items.{at}.distance_mi"))
}

pub fn ids_and_distances_in(page: Reply) -> (List<Int>, List<Text>) {
  (ids_in(page), distances_in(page))
}

// ## Alerts and emails

// Lets the background work finish, and returns the changes that they've heard of, newest first.
pub fn changes_heard(member: TestClient) -> List<Int> {
  wait(3s)
  json.parse(member.get("/alerts").body).at("items").items().map(item => item.at("change_id").int())
}

// Waits for one of the member's alerts to have that `delivery`.
pub fn ends_as(member: TestClient, delivery: Str) -> Bool {
  becomes_true(15m, () => member.get("/alerts").contains("\"delivery\":\"{delivery}\""))
}

// For each email to the member, the lines that list their searches.
pub fn search_lines(since: Checkpoint, member: Str) -> List<Text> {
  since.outgoing_calls("MAIL {member}@example.com")
    .map(email => email.body.lines().filter(line => line.starts_with("- ")).join("\n"))
}

// Edits an entry, and returns the lines about searches in each email that Ann gets for it.
pub fn emails_for_edit(member: TestClient, id: Int, patch: Str) -> List<Text> {
  since = checkpoint()
  expect member.patch("/repeaters/{id}", patch).status() == 200
  wait(3s)
  search_lines(since, "ann")
}
