// What the scenes share. A scene is a test that runs the real server on a simulated network, disk
// and clock. Each is in the .tests file of its subject, and makes its moves through a `Seat`.
import json
import server/scenarios { Reply, TestClient, anonymous, as_user }
import ./samples

pub fn sign_up(name: Str) -> TestClient {
  as_user(name).with_login(anonymous().post("/join", "name={name}&password={name}+password", :form))
}

// A client, and the path of the game that their requests go to. Having one doesn't get them in.
pub data Seat { client: TestClient, game: Text }

pub fn Seat.seat_for(self, take client: TestClient) -> Seat { Seat { client, game: @game } }

pub fn new_game(title: Str) -> Text {
  "\{\"title\": \"{title}\", \"seconds_per_hour\": 3600, \"tracks\": {samples.two_tracks}}"
}

// The game has no satellites yet.
pub fn create_game(take instructor: TestClient, body: Str = new_game("Week one")) -> Seat {
  Seat { game: "/games/{instructor.post("/games", body).text_at("id")}", client: instructor }
}

pub fn Seat.view(self) -> Reply { @client.get(@game) }

// Reads a path under the game's, such as "report".
pub fn Seat.get(self, path: Str) -> Reply { @client.get("{@game}/{path}") }

// The moves. Each returns the server's reply, which may be a refusal.

// What isn't given is left out of the request, so that the server uses its defaults.
pub fn Seat.place(
  self,
  name: Str,
  operator: Str?,
  track: Str,
  mark: Int = 0,
  offset_m: Int? = none,
  drift: Int? = none,
  fuel: Int? = none,
) -> Reply {
  var body = json.object().put("name", name).put("track", track).put("mark", mark)
  if operator is some(player) { body = body.put("operator", player) }
  if offset_m is some(meters) { body = body.put("offset_m", meters) }
  if drift is some(meters) { body = body.put("drift_m_per_hour", meters) }
  if fuel is some(units) { body = body.put("fuel", units) }
  @client.post("{@game}/satellites", body.finish())
}

pub fn Seat.remove(self, satellite: Str) -> Reply {
  @client.delete("{@game}/satellites/{satellite}")
}

pub fn Seat.start(self) -> Reply { @client.post("{@game}/start", "") }

pub fn Seat.try_skip(self, to_hour: Int) -> Reply {
  @client.post("{@game}/skip", json.object().put("to_hour", to_hour).finish())
}

// Most scenes skip only to let time pass, and so need it to work.
pub fn Seat.skip(self, to_hour: Int) { expect @try_skip(to_hour).status() == 200 }
